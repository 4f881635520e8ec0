import test_tabs { BrowserTab, css }
import server/scenarios { TestClient, becomes_true, kill, start, wait }
import ../account { joined }
import ../logbook
import ../main { play }
import ../state { Note }
import ../testing/actions { correct_as, entry, save_as, settle_as }
import ../testing/lookups { standing }
import ../testing/stations { log_day, usual_station }
import ../testing/tabs { tiles }

with scenarios, test_tabs

fn verdict(tab: BrowserTab) -> List<Text> { tab.texts(css(".finding .badge")) }

test "Ann settles her remark, Bo sees that, the chief chooses again, and Ann reopens it" {
  play(() => {
    ((chief, ann), bo) = (usual_station(), joined("Bo"))
    path = "/log/{save_as(ann, "RANOSIG", log_day)}"
    (tab, bos) = (ann.open_tab(path), bo.open_tab(path, browser: "Bo's"))
    expect verdict(bos) == ["Ambiguous"] and bos.count(css("main button")) == 0

    tab.click("Choose its reading")
    expect tab.texts(css(".example .words"))
      == ["rain · no · signal", "rain · no significant change"]
    tab.click("Choose RA NO SIG")
    expect tab.texts(css(".choice .words")) == ["rain · no · signal"]
    tab.type("Reason", "Receiver was down")
    tab.click("Settle it")

    kill()
    start([])
    bos.reload()
    expect verdict(bos) == ["Settled"] and bos.count(css("main button")) == 0
    expect tiles(bos, "Chosen reading") == (["RA", "NO", "SIG"], ["rain", "no", "signal"])
    expect bos.texts(css(".not-chosen code")) == ["RA", "NOSIG"] and bos.is_visible("Not chosen")
    expect bos.texts(css(".settlement"))
      == ["Settled by Ann on Mar 1, 2027, 9:00 AM. “Receiver was down”"]
    expect bos.texts(css(".provenance")) == ["Saved by Ann on Mar 1, 2027."]

    office = chief.open_tab(path, browser: "office")
    office.click("Choose another reading")
    office.click("Choose RA NOSIG")
    office.click("Settle it")
    expect tiles(office, "Chosen reading").0 == ["RA", "NOSIG"]
    expect office.texts(css(".not-chosen code")) == ["RA", "NO", "SIG"]
    expect office.texts(css(".settlement")) == ["Settled by Station chief on Mar 1, 2027, 9:00 AM."]

    tab.reload()
    tab.click("Reopen")
    expect verdict(tab) == ["Ambiguous"] and tab.count(css(".settlement")) == 0
  })
}

test "the desk counts a settled remark apart, and lists spell out only its chosen reading" {
  play(() => {
    (_, ann) = usual_station()
    ids = ["RA", "NOSIG", "NOSIG", "RANOSIG"].map(text => save_as(ann, text, log_day))
    settle_as(ann, ids[3], "RA NOSIG")
    tab = ann.open_tab("/")
    expect tab.texts(css(".tally span")) == ["Clear", "Settled", "Ambiguous", "Unexplained"]
    expect tab.texts(css(".tally strong")) == ["1", "1", "2", "0"]
    expect tab.texts(css(".latest li:first-child .words")) == ["rain · no significant change"]
    expect tab.texts(css(".latest .badge")) == ["Settled", "Ambiguous", "Ambiguous", "Clear"]

    tab.click(css(".tally .is-settled a"))
    expect tab.texts(css("tbody .words")) == ["rain · no significant change"]
    expect tab.texts(css("tbody .badge")) == ["Settled"]
  })
}

test "a clear or unexplained remark has no reading to choose" {
  play(() => {
    (_, ann) = usual_station()
    tab = ann.open_tab("/log/{save_as(ann, each("RA", "RAX"), log_day)}")
    expect tab.texts(css("main button")) == ["Correct", "Delete"]
  })
}

test "a reading that isn't one of the two shown is picked code by code" {
  play(() => {
    (_, ann) = usual_station()
    id = save_as(ann, "RANOSIGNOSIGNOSIG", log_day)
    tab = ann.open_tab("/log/{id}")
    tab.click("Choose its reading")
    expect tab.texts(css(".options small")) == ["no", "no significant change"]
    for step in ["Next code NO", "Undo the last code", "Next code NOSIG", "Next code NO"] {
      tab.click(step)
    }

    expect tab.texts(css(".progress")) == ["RA NOSIG NO SIG NOSIG"]
    expect tab.texts(css(".progress span")) == ["NOSIG"]
    tab.click("Next code NOSIG")
    expect tab.count(css(".example")) == 1
    tab.click("Choose RA NOSIG NO SIG NOSIG")
    tab.type("Reason", "é".repeat(201))
    tab.click("Settle it")
    expect tab.is_visible("Keep this to 200 characters.") and standing(ann, id) == "ambiguous"
    tab.type("Reason", "é".repeat(200))
    tab.click("Settle it")
    expect standing(ann, id) == "RA NOSIG NO SIG NOSIG by Ann ({"é".repeat(200)})"
  })
}

test "the chief's choice from an older view is refused, whenever the change reaches their page" {
  play(() => {
    (chief, ann) = usual_station()
    id = save_as(ann, "RANOSIG", log_day)
    tab = chief.open_tab("/log/{id}")
    steps = ["Choose its reading", "Choose RA NOSIG", "Settle it"]
    (done, delay) = (each(1, 2), each(0s, 20s))
    for step in steps[..done] { tab.click(step) }
    settle_as(ann, id, "RA NO SIG")
    wait(delay)
    for step in steps[done..] { tab.click(step) }
    expect tab.has_text(css("body"), "changed since")
    expect standing(ann, id) == "RA NO SIG by Ann ()"

    expect becomes_true(15s, () => verdict(tab) == ["Settled"])
    tab.click("Settle it")
    expect standing(ann, id) == "RA NOSIG by Station chief ()"
  })
}

test "a picked reading goes if the remark's letters are corrected meanwhile" {
  play(() => {
    (chief, ann) = usual_station()
    id = save_as(ann, "RANOSIG", log_day)
    tab = chief.open_tab("/log/{id}")
    tab.click("Choose its reading")
    tab.click("Choose RA NOSIG")
    correct_as(ann, id, entry("NOSIG", log_day))
    expect becomes_true(15s, () => tab.is_visible("Choose its reading"))
    expect not tab.is_visible("Settle it")
  })
}

test "the form says beforehand that a new date or new letters end a settlement" {
  play(() => {
    (_, ann) = usual_station()
    id = save_as(ann, "RANOSIG", log_day)
    settle_as(ann, id, "RA NO SIG")
    tab = ann.open_tab("/log/{id}")
    tab.click("Correct")
    tab.type("Flight or note", "Flight 9")
    expect tab.has_text(css("form .alert"), "Correcting only the note keeps it.")
    expect verdict(tab) == ["Settled"]
    tab.click("Save the correction")
    expect verdict(tab) == ["Settled"] and standing(ann, id) == "RA NO SIG by Ann ()"

    (label, changed, original) =
      each(("Log date (UTC)", "2020-01-02", log_day), ("Remark", "NOSIG", "RANOSIG"))
    tab.click("Correct")
    tab.type(label, changed)
    expect tab.has_text(css("form .alert.warning"), "Saving this ends its settlement")
    expect verdict(tab) == ["Ambiguous"]
    tab.click("Save the correction")
    expect standing(ann, id) == "ambiguous"

    tab.click("Correct")
    tab.type(label, original)
    expect tab.count(css("form .alert")) == 0
    tab.click("Save the correction")
    expect tab.texts(css("h1")) == ["RANOSIG"] and standing(ann, id) == "ambiguous"
  })
}

test "a correction that's overtaken by a settlement doesn't end it without a word" {
  play(() => {
    (chief, ann) = usual_station()
    id = save_as(ann, "RANOSIG", log_day)
    tab = ann.open_tab("/log/{id}")
    tab.click("Correct")
    tab.type("Log date (UTC)", "2020-01-02")
    tab.set_network(:late_request(2s))
    tab.click("Save the correction")
    settle_as(chief, id, "RA NOSIG")
    wait(20s)
    expect tab.has_text(css("form"), "It has just been settled, and this would end that.")
    expect standing(ann, id) == "RA NOSIG by Station chief ()"

    tab.set_network(:ok)
    tab.click("Save the correction")
    expect standing(ann, id) == "ambiguous"
  })
}

test "a reason that hasn't been sent isn't lost without a word" {
  play(() => {
    (_, ann) = usual_station()
    tab = ann.open_tab("/log/{save_as(ann, "RANOSIG", log_day)}")
    tab.click("Choose its reading")
    tab.click("Choose RA NOSIG")
    tab.type("Reason", "UNSAVED")
    for button in each("", "Correct", "Correct Cancel").words() { tab.click(button) }
    wait(2s)
    if each(true, false) {
      tab.reload()
    } else {
      tab.visit("/log")
      tab.back()
    }

    expect tab.screen().contains("UNSAVED")
  })
}

// The screen of this remark, which is NOSIGOK, with a choice that hasn't been sent.
fn unsent_choice(member: TestClient, id: Str) -> BrowserTab {
  tab = member.open_tab("/log/{id}")
  tab.click("Choose its reading")
  tab.click("Choose NOSIG OK")
  tab.type("Reason", "Steady all day")
  tab
}

test "an unsent choice and its reason outlast a correction that's canceled, or only of the note" {
  play(() => {
    (_, ann) = usual_station()
    id = save_as(ann, "NOSIGOK", log_day)
    tab = unsent_choice(ann, id)
    tab.click("Correct")
    expect not tab.is_visible("Settle it")
    tab.type("Flight or note", "Flight 9")
    tab.click(each("Cancel", "Save the correction"))
    expect verdict(tab) == ["Ambiguous"] and standing(ann, id) == "ambiguous"

    tab.click("Settle it")
    expect standing(ann, id) == "NOSIG OK by Ann (Steady all day)"
  })
}

test "correcting the letters drops an unsent choice, and quotes its reason" {
  play(() => {
    (_, ann) = usual_station()
    tab = unsent_choice(ann, save_as(ann, "NOSIGOK", log_day))
    tab.click("Correct")
    tab.type("Remark", "RAOK")
    tab.click("Save the correction")
    expect verdict(tab) == ["Clear"]
    expect tab.has_text(css("#notices"), "You had typed: “Steady all day”")

    tab.click("Dismiss")
    expect not tab.screen().contains("Steady all day")
  })
}

test "a choice that waited behind a correction doesn't replace a settlement made meanwhile" {
  play(() => {
    (chief, ann) = usual_station()
    id = save_as(ann, "NOSIGOK", log_day)
    tab = unsent_choice(ann, id)
    tab.click("Correct")
    tab.press_in("Reason", "enter")
    expect standing(ann, id) == "ambiguous"

    settle_as(chief, id, "NO SIG OK")
    wait(each(0s, 15s))
    tab.click("Cancel")
    tab.click("Settle it")
    expect tab.has_text(css("body"), "changed since")
    expect standing(ann, id) == "NO SIG OK by Station chief ()"
  })
}

// What can happen on a remark's screen while a choice waits to be sent.
type Interruption =
  | cancel_correction
  | cancel_deletion
  | own_note
  | own_date
  | own_letters
  | others_note
  | others_date
  | others_letters

fn interrupt(tab: BrowserTab, chief: TestClient, id: Str, interruption: Interruption) {
  var changed = chief.send(Server.logbook.one(id)).saved.entry
  match interruption {
    :cancel_correction | :cancel_deletion => {
      tab.click(if interruption is :cancel_correction { "Correct" } else { "Delete" })
      tab.click(css("dialog button, .correction button", text: "Cancel"))
      return
    }
    :own_note | :others_note => changed.note = Note(changed.note + "9")
    :own_date | :others_date => changed.logged_on = changed.logged_on.plus_days(1) else never
    :own_letters | :others_letters => changed.text = changed.text + "X"
  }

  if interruption is :others_note | :others_date | :others_letters {
    correct_as(chief, id, changed)
    wait(15s)
  } else {
    tab.click("Correct")
    tab.type("Remark", changed.text)
    tab.type("Log date (UTC)", "{changed.logged_on}")
    tab.type("Flight or note", changed.note)
    tab.click("Save the correction")
  }
}

test "whatever happens, an unsent choice stays until the letters or date change, and is then quoted" {
  play(() => {
    (chief, ann) = usual_station()
    id = save_as(ann, "NOSIGOK", log_day)
    tab = unsent_choice(ann, id)
    for interruption in [each(Interruption.all), each(Interruption.all)] {
      interrupt(tab, chief, id, interruption)
    }

    now = ann.send(Server.logbook.one(id)).saved.entry
    if (now.text, "{now.logged_on}") == ("NOSIGOK", log_day) {
      expect not tab.screen().contains("You had typed")
      tab.click("Settle it")
      expect standing(ann, id) == "NOSIG OK by Ann (Steady all day)"
    } else {
      expect not tab.is_visible("Settle it")
      expect tab.screen().split_text("Steady all day").list().size == 2
    }
  })
}
