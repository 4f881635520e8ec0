// A small station for scenes. Its remarks are chosen so that likely mistakes give other answers.
import server/scenarios { TestClient }
import ../share/book { Meaning, Topic }
import ../share/samples { day }
import ./account { joined, signed_in }
import ./proposals { Idea }
import ./remarks { NewEntry }
import ./state { Note }
import ./testing/actions { add_code, approve, retire_as }

const sample_codes: List<(Text, Meaning, Topic)> = [
  ("BLN", "balloon", :balloon),
  ("BST", "burst early", :balloon),
  ("H2", "filled with hydrogen", :ground),
  ("ICE", "icing on the sonde", :weather),
  ("NO", "no", :other),
  ("OK", "normal release", :ground),
  ("RA", "rain at launch", :weather),
  ("SIG", "signal", :instruments),
  ("LOST", "lost in flight", :instruments),
  ("NOSIG", "no significant change", :weather),
]

const sample_remarks: List<(Text, Text, Note)> = [
  ("H2BLNOK", "1998-04-02", "From log book 14"),  // clear
  ("BLNOKNOICE", "2027-02-10", "Flight 81"),      // clear
  ("RANOSIG", "2027-02-11", "Flight 83"),         // ambiguous
  ("GWBLNBST", "2027-02-12", "Flight 85"),        // needs GW
  ("RAGWNOSIG", "2027-02-13", ""),                // needs GW, and would then be ambiguous
  ("GWXQSIGLOST", "2027-02-14", "Flight 89"),     // needs GW and XQ
  ("H2OK", "2027-02-15", ""),                     // needs H2, which was retired
  ("RAICEBST", "2027-02-09", "Flight 79"),        // clear
]

// `ids` are the remarks', in the order above. Ann saved them all.
pub data Station { chief: TestClient, ann: TestClient, ids: List<Text> }

pub fn sample_station() -> Station {
  (chief, ann) = (signed_in("chief"), joined("ann"))
  for (letters, meaning, topic) in sample_codes {
    approve(chief, ann.send(Server.proposals.propose(Idea { letters, meaning, topic })))
  }

  retire_as(chief, "H2", "2003-06-30")
  ids = sample_remarks.map(((text, logged_on, note)) => {
    ann.send(Server.remarks.save(NewEntry { text, logged_on: day(logged_on), note }))
  })

  Station { chief, ann, ids }
}

// An empty log, with a book in which H2 is retired. Returns the chief and Ann.
pub fn empty_station() -> (TestClient, TestClient) {
  chief = signed_in("chief")
  add_code(chief, "NO", "no")
  add_code(chief, "ICE", "icing")
  add_code(chief, "SIG", "signal")
  add_code(chief, "NOSIG", "no significant change")
  add_code(chief, "RA", "rain")
  add_code(chief, "DRY", "dry")
  add_code(chief, "OK", "normal release")
  add_code(chief, "H2", "filled with hydrogen")
  retire_as(chief, "H2", "2003-06-30")
  (chief, joined("Ann"))
}
