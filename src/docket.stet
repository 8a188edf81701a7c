// Reading a case's filings.
import fields
import time { Date }
import server/backend { Now, User }
import server/private_rows { Private }
import ./access
import ./copies
import ./model/entry { FollowUp }
import ./model/filing { Document, Filing, Kind, Reference }
import ./model/plain
import ./model/service { Audience }
import ./privacy
import ./state { State }

// The title is none if this person may not read the filing.
pub data DocketRow {
  key number: Int,
  title: Text?,
  filed_on: Date,
  filer_name: Text,
  kind: Kind,
  audience: Audience,
  struck_by: Int?,
  responds_to: Reference?,
}

pub DocketRow is fields.Fields

export query list(user: User, now: Now, db: State, case_id: Text) -> List<DocketRow> {
  claim if succeeds {
    every row in result {
      (row.title is not none) == privacy.may_read_now(db, user, now, case_id, row.number)
    }
  }

  claim if succeeds {
    every row in result {
      is_true_reference(db, user, now, case_id, row.number, row.responds_to)
    }
  }

  // It lists every filing that they may read now.
  claim every number: Int {
    if privacy.may_read_now(db, user, now, case_id, number) {
      succeeds and any row in result { row.number == number }
    }
  }

  visit = access.visit(db, user, now, case_id)
  access.entries(db, visit).map(((number, entry)) => DocketRow {
    number,
    title: access.document(db, visit, number)?.title,
    filed_on: entry.filing.filed.day,
    filer_name: entry.filing.filer_name,
    kind: entry.filing.kind,
    audience: entry.filing.audience,
    struck_by: entry.struck_by,
    responds_to: access.responded_to(db, visit, entry),
  })
}

// It's what that filing responds to, with a title just when the user may read that now.
spec fn is_true_reference(
  db: State,
  user: User,
  now: Now,
  case_id: Text,
  number: Int,
  shown: Reference?,
) -> Bool {
  shown?.number == db.entries.get((case_id, number))?.filing.responds_to
    and if shown is some(it) {
      (it.title is not none) == privacy.may_read_now(db, user, now, case_id, it.number)
    }
}

pub data ShownDocument { title: Text, text: Text }

// The title is none if this person may not read the response.
pub data ListedResponse {
  key number: Int,
  title: Text?,
  filed_on: Date,
  audience: Audience,
  struck_by: Int?,
}

// The document is none if this person may not read it. A printed copy says `printed_responds_to`,
// since it may go to someone who can read less than they can.
pub data ShownFiling {
  filing: Filing,
  follow_ups: List<FollowUp>,
  struck_by: Int?,
  responds_to: Reference?,
  printed_responds_to: Reference?,
  responses: List<ListedResponse>,
  document: ShownDocument?,
  is_new: Bool,
}

export query one(user: User, now: Now, db: State, case_id: Text, number: Int) -> ShownFiling {
  // It shows the saved title and text to everyone who may read them now, and to nobody else.
  claim (succeeds and result.document is not none)
    == privacy.may_read_now(db, user, now, case_id, number)
  claim if succeeds and result.document is some(shown) {
    db.documents.get((case_id, number))
      == Private(case_id, Document { title: shown.title, text: shown.text })
  }

  // The list that it shows is the one that was issued.
  claim if succeeds { db.entries.get((case_id, number))?.filing == result.filing }

  claim if succeeds {
    is_true_reference(db, user, now, case_id, number, result.responds_to)
  }

  // It lists as responses only filings that respond to it, and every one that they may read now.
  claim if succeeds {
    every it in result.responses {
      db.entries.get((case_id, it.number))?.filing.responds_to == number
        and (it.title is not none) == privacy.may_read_now(db, user, now, case_id, it.number)
    }
  }

  claim if succeeds {
    every later: Int {
      if db.entries.get((case_id, later))?.filing.responds_to == number
          and privacy.may_read_now(db, user, now, case_id, later) {
        any it in result.responses { it.number == later }
      }
    }
  }

  // A party who may be given the printed copy learns no title from it that they may not read.
  claim if succeeds and result.printed_responds_to is some(printed) and printed.title is not none {
    every other: User {
      if db.cases.get(case_id) is some(case)
          and plain.is_party(case, other.id)
          and privacy.may_read_now(db, other, now, case_id, number) {
        privacy.may_read_now(db, other, now, case_id, printed.number)
      }
    }
  }

  // Nor does anyone learn a struck filing's title from it.
  claim if succeeds and result.printed_responds_to is some(printed) and printed.title is not none {
    db.entries.get((case_id, printed.number)) is some(found) and not plain.is_struck(found)
  }

  visit = access.visit(db, user, now, case_id)
  entry = access.one_entry(db, visit, number)
  document =
    access.document(db, visit, number).map(it => ShownDocument { title: it.title, text: it.text })
  is_new = document is not none
    and entry.recipients().has(user.id)
    and not db.opened.has((user.id, case_id, number))
  responds_to = access.responded_to(db, visit, entry)
  printed_responds_to = responds_to.map(it => {
    may_quote = db.entries.get((case_id, it.number)) is some(earlier)
      and earlier.may_be_quoted_by(entry.filing)
    Reference { number: it.number, title: if may_quote { it.title } else { none } }
  })

  responses = access.responses(db, visit, number).map(((later, response)) => ListedResponse {
    number: later,
    title: access.document(db, visit, later)?.title,
    filed_on: response.filing.filed.day,
    audience: response.filing.audience,
    struck_by: response.struck_by,
  })

  ShownFiling {
    filing: entry.filing,
    follow_ups: copies.follow_ups(db, (case_id, number), entry),
    struck_by: entry.struck_by,
    responds_to,
    printed_responds_to,
    responses,
    document,
    is_new,
  }
}
