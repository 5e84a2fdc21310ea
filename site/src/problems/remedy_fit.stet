// Which problems a remedy could be for, whether the customer asks for it or the clerk gives it.
import ../english/goods/things { Thing }
import ../english/problems/complaint_goods { Goods }
import ../english/problems/complaints { Kind }
import ../english/problems/remedies { Means, Remedy }
import ./problem { Problem }

table suits(means: Means, kind: Kind) -> Bool {
  :money or :word_on_charge | :charged           => true
  _                         | :charged           => false
  :word_on_charge           | _                  => false
  :money or :credit         | _                  => true
  :replacement              | _                  => true
  :repair                   | :damaged           => true
  :collection               | :damaged or :wrong => true
  :sending                  | :missing or :wrong => true
  _                         | _                  => false
}

pub fn could_be_for(remedy: Remedy, problem: Problem) -> Bool {
  // No goods and no voucher make up for a wrong charge, and word on the charge mends no goods.
  claim if result {
    if problem.kind == :charged {
      remedy.means is :money | :word_on_charge
    } else {
      remedy.means != :word_on_charge
    }
  }

  // A remedy for one thing isn't for another.
  claim if problem.kind != :charged and is_for_other_goods(remedy, problem) { not result }

  // A refund that names nothing could be for any problem.
  claim if remedy.means == :money and remedy.goods.things.is_empty() and not remedy.is_for_charge {
    result
  }

  (goods, is_named) = (remedy.goods, remedy.goods.could_be(problem.goods))
  if not suits(remedy.means, problem.kind) { return false }
  if problem.kind == :charged {
    return remedy.is_for_charge or is_named or goods.things.is_empty()
  }

  if problem.awaited == :refund and remedy.means is not (:money | :credit) { return false }

  // To send "it" is no help if it's the wrong one.
  if problem.kind == :wrong and remedy.means == :sending {
    wanted = Goods { things: problem.goods.things[..min(1, problem.goods.things.size)] }
    if goods.things.is_empty() or not (wanted.things.is_empty() or goods.could_be(wanted)) {
      return false
    }
  }

  is_named
    or (not remedy.is_for_charge and (goods.things.is_empty() or problem.goods.things.is_empty()))
}

// Both name things, and none could be the same.
pub spec fn is_for_other_goods(remedy: Remedy, problem: Problem) -> Bool {
  not remedy.goods.things.is_empty()
    and not problem.goods.things.is_empty()
    and every told in remedy.goods.things {
      every theirs in problem.goods.things { not told.could_be(theirs) }
    }
}

// The positions of the problems that one part of a remedy could be for. It `is_plain` if it names
// their thing, and so is for them all.
pub data Choice { among: List<Int>, is_named: Bool = false, is_plain: Bool = false }

// There's one for each thing that the remedy names, one for the charge, or one if it names nothing.
pub fn choices_for(remedy: Remedy, problems: [Problem]) -> List<Choice> {
  possible = List.filled_by(problems.size, i => i).filter(i => could_be_for(remedy, problems[i]))
  named = remedy.goods.things.map(thing => choice_for(thing, problems, possible))
  if remedy.is_for_charge {
    return named
      + [Choice { among: possible.filter(i => problems[i].kind == :charged), is_named: true }]
  }

  if named.is_empty() { [Choice { among: possible }] } else { named }
}

fn choice_for(thing: Thing, problems: [Problem], possible: [Int]) -> Choice {
  goods = Goods { things: [thing] }
  matching = possible.filter(i => goods.could_be(problems[i].goods))

  // To refund a broken lamp isn't to give back a second charge for it too.
  of_goods = matching.filter(i => problems[i].kind != :charged)
  among = if of_goods.is_empty() { matching } else { of_goods }
  if among.is_empty() {
    is_anothers = problems.any(it => goods.could_be(it.goods))
    return Choice {
      among: possible.filter(
        i => problems[i].goods.things.is_empty()
          and problems[i].kind != :charged
          and not is_anothers
      ),
    }
  }

  // "The lamp" is both broken and the wrong colour, but "the mug" is only one of two that are
  // chipped.
  is_plain = among.all(i => among.all(j => {
    i == j
      or (problems[i].kind != problems[j].kind and problems[i].goods.could_be(problems[j].goods))
  }))

  Choice { among, is_named: true, is_plain }
}
