import bytes
import codec
import ./court { Court }
import ./filing { Signature }
import ./party { march }

fn flagged_entry(steps: [(Text, Step)]) -> Entry {
  made = Court {}.stamp(march(1).start_of_day())
  line = ServiceLine {
    party_id: "dee",
    party_name: "Dee",
    side: :defendant,
    service: :flagged(:no_address),
  }

  Entry {
    filing: Frozen.of(Filing {
      filed: made,
      filer_id: "pat",
      filer_name: "Pat",
      kind: :direct(Signature {
        party_id: "pat",
        party_name: "Pat",
        signer_name: "Pat",
        lawyer_id: none,
      }),
      audience: :everyone,
      service_list: [line],
    }),
    follow_ups: Frozen.of(steps.map(((party_id, step)) => FollowUp {
      party_id,
      step,
      made,
      clerk: "Cy",
    })),
  }
}

fn left_after(steps: [Step], party_id: Str = "dee") -> Service? {
  found = flagged_entry(steps.map(step => (Text(party_id), step)))
  found.outstanding_when_saved(found.filing.service_list[0])
}

test "marking a copy as posted doesn't clear a flag" {
  (to_post, corrected) = (Service.by_post("1 Quay St"), Service.flagged(:record_corrected))
  expect left_after([:posted]) == :flagged(:no_address)
  expect left_after([:served(to_post)]) == to_post
  expect left_after([:served(to_post), :posted]) is none
  expect left_after([:served(to_post), :posted, :served(corrected), :posted]) == corrected
}

test "an excuse clears only its own party's flag" {
  expect left_after([:excused("Ruled.")]) is none
  expect left_after([:excused("Ruled.")], party_id: "pat") == :flagged(:no_address)
}

test "an entry that was saved before there were responses opens as it was, and responds to nothing" {
  // That release wrote these bytes for the entry below.
  row = codec.from_base64(
    "g4l6p6Q5xKEEzzBL3enfofNCQ3nBEOFGUnVsZWQug8bBssXYxh4AQNeymWgGGY5RAENkZWXghwAAggdQO3RM3E4EtLPJAoPG"
      + "wbLF2MYeAEDXsploBhmOUQDBe1uE6AHXfKXLofNDUGF04ENQYXRDcGF0Q1BhdKEE6AHkSbuIofNDRGVlwIyiwd3zwO31Q2Rl"
      + "ZcAADkNwYXQ="
  ) else panic("that's base64")
  opened = bytes.read_row<Entry>(row) else panic("it should open")
  expect opened == flagged_entry([("dee", :excused("Ruled."))])
    and opened.filing.responds_to is none
}
