// A plain textarea with highlights. They're drawn on a copy of its text that lies exactly behind
// it, so typing, undo, spelling and screen readers all stay the browser's own.
import ../../text/span { Span }
import ../marks { Mark, Marks, pieces_of }

// Each passage is a CSS anchor, named after `id` and the place where it starts.
pub view MarkedField(id: Literal, text: Str, marks: Marks, on.edit: Text, ...textarea) {
  <div class="marked-field">
    <div class="backdrop" aria-hidden="true">
      for i, piece in pieces_of(Span { start: 0, end: text.size }, marks.passages) key i {
        if piece.mark is some(mark) {
          <mark
            class="tone-{mark.tone.name}"
            style.anchor-name="--{id}-{mark.span.start}"
            data-numbers={mark.numbers.map(number => "{number}").join("+")}
          >
            <Accented text={text} span={piece.span} accents={marks.accents}/>
          </mark>
        } else {
          <Accented text={text} span={piece.span} accents={marks.accents}/>
        }
      }
    </div>
    <textarea id={id} value={text} on.input={on.edit(value)} ...></textarea>
  </div>
}

view Accented(text: Str, span: Span, accents: [Mark]) {
  for i, piece in pieces_of(span, accents) key i {
    if piece.mark is some(mark) {
      <u class="tone-{mark.tone.name}">{piece.span.cut_from(text)}</u>
    } else {
      {piece.span.cut_from(text)}
    }
  }
}
