// Words that several screens use.
import locale
import ../../src/cases { Standing }
import ../../src/model/court { Stamp }
import ../../src/model/filing { Kind, Reference, Signature }

pub fn date_and_time(stamp: Stamp) -> Text { "{locale.date(stamp.day)}, {locale.time(stamp.time)}" }

// Who a filing is from, and then a line for each other thing to say about that.
pub data Byline { author: Text, details: List<Text> }

pub fn byline(kind: Kind, filer_name: Str) -> Byline {
  entered = "entered by {filer_name}"
  match kind {
    :direct(signed) => Byline { author: signed.signer_name, details: [on_behalf(signed)] }
    :paper(paper) => Byline {
      author: paper.signed.signer_name,
      details: [
        on_behalf(paper.signed),
        "received on paper on {locale.date(paper.received)}",
        entered,
      ],
    }
    :court(it) => Byline {
      author: if it.kind is :order(judge) { "Order of {judge}" } else { "Notice of the court" },
      details: if it.strikes is some(number) {
        ["striking filing {number}", entered]
      } else {
        [entered]
      },
    }
  }
}

// A party's account may have another name than the party, as when that's a company.
fn on_behalf(signed: Signature) -> Text {
  if signed.lawyer_id is not none { return "for {signed.party_name}" }
  if signed.signer_name == signed.party_name { return "without a lawyer" }
  "for {signed.party_name}, without a lawyer"
}

pub fn responds_to(earlier: Reference) -> Text {
  title = earlier.title else return "Responds to filing {earlier.number}"
  "Responds to filing {earlier.number}: {title}"
}

pub table standing_label(standing: Standing) -> Str {
  :party      => "Party"
  :counsel    => "Counsel of record"
  :off_record => "Not on the record"
  :clerk      => "Clerk"
  :stranger   => ""
}
