// What the docket's table shares with the inbox's.
import fields
import extra/data_table { Column, column }
import ../../src/filings { Audience }
import ../../src/model/filing { Reference }
import ./filing_parts { FilingLink, RespondsTo }
import ./wording { Byline }

// A table sorts and searches by a row's fields, so the byline's words have to be among them.
pub data Row<T> { filing: T, byline: Byline }

pub Row<T: fields.Fields> is fields.Fields

pub fn byline_column() -> Column {
  column("byline.author", "Filed by", cell_class: "wrap", also_shows: ["byline.details"])
}

pub view BylineCell(byline: Byline) {
  <div class="two-lines byline">
    <span>{byline.author}</span>
    for i, detail in byline.details key i { <small>{detail}</small> }
  </div>
}

pub view FilingCell(
  case_id: Text,
  number: Int,
  title: Text?,
  audience: Audience,
  struck_by: Int?,
  responds_to: Reference?,
  is_new: Bool = false,
) {
  <div class="filing-cell">
    <div class="row">
      <FilingLink
        case_id={case_id}
        number={number}
        title={title}
        audience={audience}
        struck_by={struck_by}
      />
      if is_new { <span class="badge primary">"New"</span> }
    </div>
    if responds_to is some(earlier) {
      <small><RespondsTo case_id={case_id} earlier={earlier}/></small>
    }
  </div>
}
