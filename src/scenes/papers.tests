// Entering and voiding tickets and receipts.
import json
import tasks
import server/scenarios
import ./helpers/job { add_mto, set_up_job }
import ./helpers/replies { column }
import ./helpers/requests { Clerks, add_clerks, void }
import ./helpers/server { engineer, with_server }

with scenarios

test "no account writes both books, and no clerk reads the other's" {
  with_server(() => {
    clerks = set_up_job()
    swapped = Clerks { pit: clerks.road, road: clerks.pit }
    for wrong in [swapped, Clerks { pit: engineer(), road: engineer() }] {
      expect wrong.ticket("1", "KDA 123B", "08T08:00").status() == 403
      expect wrong.receipt("1", "KDA 123B", "08T08:40").status() == 403
    }

    expect clerks.ticket("1", "kda 123b", "08T08:00").status() == 201
    expect clerks.receipt("1", "KDA 123B", "08T08:40").status() == 201
    expect clerks.pit.get("/tickets").text_at("items.0.plate") == "kda 123b"
    expect clerks.road.get("/receipts").int_at("items.0.entered_by") == 3
    expect clerks.pit.get("/receipts").status() == 403
    expect clerks.road.get("/tickets").status() == 403
  })
}

test "a serial is entered once, unless its paper was voided" {
  with_server(() => {
    clerks = set_up_job()
    add_mto()
    statuses = tasks.map_index(2, _ => clerks.receipt("7", "KDA 123B", "08T08:40").status())
    expect statuses.sorted() == [201, 409]
    id = clerks.road.get("/receipts?serial=7").int_at("items.0.id")
    expect void("/receipts/{id}").status() == 204
    expect clerks.receipt("7", "KDA 123B", "08T09:40").status() == 201

    expect clerks.ticket("7", "KDA 123B", "08T08:00").status() == 201
    expect clerks.ticket("7", "KDA 123B", "08T09:00").text_at("code") == "serial_taken"
    expect clerks.ticket("7", "KCX 508J", "08T08:00", pit_id: 2).status() == 201
    expect void("/tickets/1").status() == 204 and void("/tickets/1").status() == 404
    expect clerks.ticket("7", "KDA 123B", "08T09:00").status() == 201
    expect engineer().get("/tickets?serial=7").text_at("items.2.void_reason") == "Miscopied"
    expect engineer().get("/tickets?serial=8").int_at("items.size") == 0
  })
}

test "a paper is entered once, however its serial is spelled" {
  with_server(() => {
    clerks = set_up_job()
    for serial in ["D1", "3-12"] { clerks.haul(serial, "KDA 123B", "08T08:00", "08T08:40") }
    for again in ["d1", "D1 ", " D 1", "D-1", "#D/001.", "3 12", "03 / 012"] {
      expect clerks.ticket(again, "KDA 123B", "09T08:00").text_at("code") == "serial_taken"
      expect clerks.receipt(again, "KDA 123B", "09T08:40").text_at("code") == "serial_taken"
    }

    for disguised in ["\u{FF24}1", "D\u{FF11}", "D1\u{200B}", "D1\t", "?"] {
      expect clerks.ticket(disguised, "KDA 123B", "09T08:00").status() == 400
      expect clerks.receipt(disguised, "KDA 123B", "09T08:40").status() == 400
    }

    expect column("/tickets?serial=d01", "serial") == "D1"
    expect column("/receipts?serial=3.12", "serial") == "3-12"

    spellings = ["E5", "e5", "E 05"]
    statuses = tasks.map_index(3, i => clerks.ticket(spellings[i], "KDA 123B", "09T08:00").status())
    expect statuses.sorted() == [201, 409, 409]
  })
}

test "serials that are merely alike are different papers" {
  with_server(() => {
    clerks = set_up_job()
    for serial in [
      "D", "D0", "D1", "D10", "D100", "D101", "D11", "1D", "3-12", "31-2", "312", "B1", "81",
    ] {
      clerks.haul(serial, "KDA 123B", "08T08:00", "08T08:40")
    }
  })
}

type Keystroke = Int where 0 <= it <= 6
type Keystrokes = List<Keystroke> where it.size <= 19

test "the server and the database give a serial the same key" (
  before: Keystrokes,
  after: Keystrokes,
) {
  serial = [before, after].map(typed => typed.map(at => "019aZ /"[at..at + 1]).join("")).join("0")
  with_server(() => {
    expect add_clerks().receipt(serial, "KDA 123B", "08T08:40").status() == 201
  })
}

test "a paper's time may be a little ahead, but not far off" {
  with_server(() => {
    clerks = set_up_job()
    for (at, status) in [
      ("2027-03-01T12:30:00+03:00", 400),
      ("9999-12-31T23:59:59Z", 400),
      ("0027-02-08T08:00:00Z", 400),
      ("2027-03-01T12:09:00+03:00", 201),
    ] {
      paper = json.object().put("serial", "1").put("plate", "KDA 123B")
      ticket = paper.put("pit_id", 1).put("left_at", at).finish()
      receipt = paper.put("chainage_m", 0).put("tipped_at", at).finish()
      expect clerks.pit.post("/tickets", ticket).status() == status
      expect clerks.road.post("/receipts", receipt).status() == status
    }
  })
}
