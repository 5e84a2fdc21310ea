// Finds a remark that says that a problem is over, such as "but it has now turned up".
import ../../text/phrases { Match, Phrases }
import ../values { times_in }
import ./complaint_goods { Goods, goods_at, goods_before }
import ./complaints { Kind }
import ./remarks { Remark }

pub type Resolution = came | found | works | paid_back | put_right

pub table could_end(resolution: Resolution, kind: Kind) -> Bool {
  :came or :found          | :late or :missing => true
  :works                   | :damaged          => true
  :paid_back or :put_right | _                 => true
  _                        | _                 => false
}

// It `is_news` if it has a word such as "now", or follows a "but".
pub data Ending { resolution: Resolution, place: Match, goods: Goods, is_news: Bool }

const since = "[now|since|finally|eventually|just|already|all|kindly]"
const mended = "fixed|sorted|resolved|replaced|repaired|mended|exchanged|corrected|swapped"

const resolution_phrases = [
  (
    Resolution.came,
    Phrases([
      "arrived|came|delivered|received",
      "has|have {since} come",
      "is|are {since} here",
      "has|have {since} come|gone through",
      "got it|them",
    ]),
  ),
  (Resolution.found, Phrases(["turned|showed|shown up", "found"])),
  (
    Resolution.works,
    Phrases([
      "works|working [fine|perfectly|well] now|again",
      "now works|working",
      "replacement|new [one] works [fine|perfectly|well]",
    ]),
  ),
  (Resolution.paid_back, Phrases(["refunded|reversed|reimbursed", "for refunding|reversing"])),
  (
    Resolution.put_right,
    Phrases([
      mended,
      "for fixing|sorting|resolving|replacing|repairing|mending|exchanging|correcting",
      "is|are {since} [actually] fine|ok|okay|well|good",
      "never mind",
      "no harm done",
      "you [have] {since} sent [me|us] a new|replacement",
    ]),
  ),
]

const news =
  Phrases(["now|since|finally|eventually|again|never", "at last", "in the end", "after all"])

// With one of these, it hasn't happened, or it's only what someone says.
const doubts = Phrases([
  "not|nothing|only|will|would|should|could|can|must|be|to|needs|otherwise|other|rest",
  "said|says|say|told|promised|claims|claim|shows|marked|tracking|apparently|supposedly",
  "never arrived|came|received|got|been|turned",
])

const tails = Phrases([
  "it|them|that|this|me|out|now|again|safely|thanks|anyway|though|so|quickly|promptly|finally|on|by|you",
  "at last",
  "in the end",
  "in full",
  "after all",
])

pub fn ending_in(remark: Remark) -> Ending? {
  words = remark.words[..]
  for (resolution, phrases) in resolution_phrases {
    place = phrases.all_in(words).last() else continue
    if doubts.is_in(words) { return none }
    (object, end) = goods_at(words, place.to)

    // "It arrived at the wrong house" and "It was repaired badly" end nothing.
    is_plain = tails.skip(words, end) == words.size
      or times_in(words).last()?.to == words.size
      or (resolution == :found and news.is_in(words))
    is_bare = object is none or not words[place.to].text.ends_with("ly")
    if not (is_plain and is_bare) { continue }
    return Ending {
      resolution,
      place,
      goods: goods_before(words[..place.from]).with_also(object else Goods {}),
      is_news: news.is_in(words) or remark.joint.any(word => word.text == "but"),
    }
  }

  none
}
