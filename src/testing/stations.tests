// The stations that scenes start from.
import server/scenarios { TestClient }
import ../../share/book { Meaning }
import ../../share/samples { day }
import ../../share/shorthand { Letters }
import ../account { joined, signed_in }
import ../proposals { Idea }
import ../remarks { NewEntry }
import ../state { Note }
import ./actions { approve, retire_as }

// `ids` are those of the remarks in its log, in the order that they were given.
pub data Station { chief: TestClient, ann: TestClient, ids: List<Text> }

// Ann proposes the codes, and the chief approves them and retires some, each with its last day. Ann
// then saves the log.
pub fn station_with(
  codes: [Idea],
  retired: [(Letters, Text)] = [],
  log: [NewEntry] = [],
) -> Station {
  (chief, ann) = (signed_in("chief"), joined("Ann"))
  for idea in codes { approve(chief, ann.send(Server.proposals.propose(idea))) }
  for (letters, last_day) in retired { retire_as(chief, letters, last_day) }
  ids = log.map(entry => ann.send(Server.remarks.save(entry)))
  Station { chief, ann, ids }
}

// Each of these means its own letters in lower case.
pub fn plain_codes(all: [Text]) -> List<Idea> {
  all.map(letters => Idea { letters, meaning: Meaning(letters.lower_ascii()) })
}

const retired_hydrogen: List<(Letters, Text)> = [("H2", "2003-06-30")]

// ## The usual station, for a scene that brings its own remarks

const usual_codes: List<Idea> = [
  Idea { letters: "NO", meaning: "no" },
  Idea { letters: "ICE", meaning: "icing" },
  Idea { letters: "SIG", meaning: "signal" },
  Idea { letters: "NOSIG", meaning: "no significant change" },
  Idea { letters: "RA", meaning: "rain" },
  Idea { letters: "DRY", meaning: "dry" },
  Idea { letters: "OK", meaning: "normal release" },
  Idea { letters: "H2", meaning: "filled with hydrogen" },
]

// A date for remarks, which is after H2's last day.
pub const log_day = "2020-01-01"

// Both are from H2's time, and only the first relies on it.
pub const hydrogen_log: List<NewEntry> = [
  NewEntry { text: "H2OK", logged_on: day("1998-04-02") },
  NewEntry { text: "RAOK", logged_on: day("2002-01-01") },
]

// Returns the chief and Ann.
pub fn usual_station(more_codes: [Text] = [], log: [NewEntry] = []) -> (TestClient, TestClient) {
  station = station_with(usual_codes + plain_codes(more_codes), retired_hydrogen, log)
  (station.chief, station.ann)
}

// ## The sample station, whose log makes likely mistakes give other answers

const sample_codes: List<Idea> = [
  Idea { letters: "BLN", meaning: "balloon", topic: :balloon },
  Idea { letters: "BST", meaning: "burst early", topic: :balloon },
  Idea { letters: "H2", meaning: "filled with hydrogen", topic: :ground },
  Idea { letters: "ICE", meaning: "icing on the sonde", topic: :weather },
  Idea { letters: "NO", meaning: "no", topic: :other },
  Idea { letters: "OK", meaning: "normal release", topic: :ground },
  Idea { letters: "RA", meaning: "rain at launch", topic: :weather },
  Idea { letters: "SIG", meaning: "signal", topic: :instruments },
  Idea { letters: "LOST", meaning: "lost in flight", topic: :instruments },
  Idea { letters: "NOSIG", meaning: "no significant change", topic: :weather },
]

const sample_log: List<(Text, Text, Note)> = [
  ("H2BLNOK", "1998-04-02", "From log book 14"),  // clear
  ("BLNOKNOICE", "2027-02-10", "Flight 81"),      // clear
  ("RANOSIG", "2027-02-11", "Flight 83"),         // ambiguous
  ("GWBLNBST", "2027-02-12", "Flight 85"),        // needs GW
  ("RAGWNOSIG", "2027-02-13", ""),                // needs GW, and would then be ambiguous
  ("GWXQSIGLOST", "2027-02-14", "Flight 89"),     // needs GW and XQ
  ("H2OK", "2027-02-15", ""),                     // needs H2, which was retired
  ("RAICEBST", "2027-02-09", "Flight 79"),        // clear
]

pub fn sample_station() -> Station {
  log = sample_log.map(((text, logged_on, note)) => NewEntry {
    text,
    logged_on: day(logged_on),
    note,
  })

  station_with(sample_codes, retired_hydrogen, log)
}
