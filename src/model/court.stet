// The court's settings.
import time { Date }
import tzdata
import ./person { Name }

pub data Court { name: Name = "District Court", zone: Text = "UTC" }

// Lawyers join and leave at the court's midnight, wherever they are themselves.
pub fn Court.date_at(self, moment: Moment) -> Date {
  zone = tzdata.load(@zone) else panic("a zone is checked before it's saved")
  zone.to_local(moment).date
}
