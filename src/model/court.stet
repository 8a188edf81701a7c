// The court's settings.
import time { Date, TimeOfDay }
import tzdata
import ./person { Name }

pub data Court { name: Name = "District Court", zone: Text = "UTC" }

// A moment, and what the court's calendar and clock showed then. Those are saved too, so that a
// later change of zone can't move a filing to another day.
pub data Stamp { moment: Moment, day: Date, time: TimeOfDay }

pub fn Court.stamp(self, moment: Moment) -> Stamp {
  zone = tzdata.load(@zone) else panic("a zone is checked before it's saved")
  local = zone.to_local(moment)
  Stamp { moment, day: local.date, time: local.time }
}

// Lawyers join and leave at the court's midnight, wherever they are themselves.
pub fn Court.date_at(self, moment: Moment) -> Date { @stamp(moment).day }
