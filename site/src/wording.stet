// Words that several screens use.
import locale
import ../../src/cases { Standing }
import ../../src/model/court { Stamp }

pub fn date_and_time(stamp: Stamp) -> Text { "{locale.date(stamp.day)}, {locale.time(stamp.time)}" }

pub table standing_label(standing: Standing) -> Str {
  :party      => "Party"
  :counsel    => "Counsel of record"
  :off_record => "Not on the record"
  :clerk      => "Clerk"
  :stranger   => ""
}
