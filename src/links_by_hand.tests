// Links lines to stays by hand, and chooses their dates, through the real server.
import json
import server/scenarios { Reply, TestClient, kill, start }
import ./main { with_server }
import ./money { Money }
import ./report { Report }
import ./samples { date }
import ./scenes {
  accept, approval, book, book_ann, disputes, draft_of, id_of, link_first_line, open_guesthouse,
  open_in_autumn, set_outcome, upload,
}

with scenarios

test "the receptionist settles a doubtful link by hand" {
  with_server(() => {
    (_, desk) = open_guesthouse()
    stay = book(desk, "1001", "Ann Lee", "1", "2027-01-10", "2027-01-11")
    _ = upload(desk, "2027-01", [",Lee,2027-01-10,2027-01-11,15"])
    (january, link) = ("/statements/2027-01", "/statements/2027-01/lines/1/link")
    doubtful = desk.get(january)
    expect doubtful.json_at("blockers") == `[{"problem":"needs_link","line":1}]`
    choice = json.object().put("stays", [doubtful.text_at("lines.0.link.candidates.0")]).finish()

    expect desk.put(link, `{"stays":["unknown"]}`).status() == 400
    expect desk.put("{january}/lines/2/link", choice).status() == 404
    expect desk.put(link, `{"stays":[]}`).status() == 204
    expect desk.get(january).int_at("blockers.size") == 0
    expect disputes(desk.get(january)) == ["1 2027-01-10 15.00 no_matching_stay"]
    expect desk.delete(link).status() == 204
    expect desk.get(january).int_at("blockers.size") == 1

    expect desk.put(link, choice).status() == 204
    expect desk.get(january).json_at("to_pay") == "15.00"
    expect desk.delete(stay).status() == 204
    expect desk.get(january).text_at("lines.0.link.how") == "unmatched"
  })
}

test "a stay that's linked twice by hand counts once, and its workings are shown" {
  with_server(() => {
    (_, desk) = open_guesthouse()
    id = id_of(book(desk, "1001", "Ann Lee", "1", "2027-01-10", "2027-01-11"))
    _ = upload(desk, "2027-01", [",Someone,2027-01-10,2027-01-11,30"])
    _ = desk.put("/statements/2027-01/lines/1/link", json.object().put("stays", [id, id]).finish())
    report = desk.get("/statements/2027-01")
    expect disputes(report) == ["1 2027-01-10 15.00 overcharged"]
    expect report.json_at("items.0.due")
      == `{"price":1000.00,"percent":15.00,"rate":10.000000,"commission":15.00,"tolerance":0.00}`
  })
}

test "with seven rooms, a line that's a cent off takes the wrong one until it's linked by hand" {
  with_server(() => {
    (_, desk) = open_in_autumn()
    for room in ["a", "b", "c", "d", "e", "f"] { _ = book_ann(desk, room, "10-10", "10-14") }
    unused = book_ann(desk, "g", "10-10", "10-14", 1440)
    set_outcome(desk, unused, `{"status":"no_show"}`)
    amounts = [Money(20.01)] + List.filled(6, Money(60))
    lines = amounts.map(amount => "1,Ann Lee,2026-10-10,2026-10-14,{amount}")
    expect draft_of(desk, "2026-10", lines).json_at("to_pay") == "340.01"
    link_first_line(desk, "2026-10", unused)
    expect desk.get("/statements/2026-10").json_at("to_pay") == "380.01"
  })
}

const second_month = "/statements/2027-02"

// Links February's first line by hand. A date that's "" is left out.
fn link_nights(desk: TestClient, stay: Str, check_in: Str, check_out: Str) -> Reply {
  var choice = json.object().put("stays", [id_of(stay)])
  if check_in != "" { choice = choice.put("check_in", check_in) }
  if check_out != "" { choice = choice.put("check_out", check_out) }
  desk.put("{second_month}/lines/1/link", choice.finish())
}

// January's statement paid for the first two of Ann's four nights. February's bills the other two,
// and prints all the dates. Returns her stay's path.
fn bill_the_unpaid_nights(owner: TestClient, desk: TestClient) -> Text {
  stay = book(desk, "1", "Ann Lee", "a", "2027-01-10", "2027-01-14")
  _ = upload(desk, "2027-01", ["1,Ann Lee,2027-01-10,2027-01-12,30"])
  expect accept(owner, "2027-01").json_at("to_pay") == "30.00"
  _ = upload(desk, "2027-02", ["1,Ann Lee,2027-01-10,2027-01-14,30"])
  expect desk.get(second_month).json_at("to_pay") == "15.00"
  stay
}

test "a line for a stay's unpaid nights is paid once they're chosen by hand" {
  with_server(() => {
    (owner, desk) = open_guesthouse()
    stay = bill_the_unpaid_nights(owner, desk)
    expect link_nights(desk, stay, "2027-01-10", "2027-01-12").status() == 204
    expect disputes(desk.get(second_month))
      == ["1 2027-01-10 15.00 already_charged", "1 2027-01-11 15.00 already_charged"]
    expect link_nights(desk, stay, "2027-01-12", "2027-01-14").status() == 204

    kill()
    start([])
    draft = desk.get(second_month)
    expect draft.json_at("to_pay") == "30.00" and disputes(draft).is_empty()
    expect draft.text_at("lines.0.check_in") == "2027-01-10"
    expect draft.text_at("lines.0.link.check_in") == "2027-01-12"
    expect draft.text_at("lines.0.link.check_out") == "2027-01-14"
    expect accept(owner, "2027-02").json_at("lines") == draft.json_at("lines")
  })
}

type LinkEnd = undone | made_again | stay_deleted | uploaded_again

test "the dates that are chosen by hand last as long as their link" {
  end = each(LinkEnd.all)
  with_server(() => {
    (owner, desk) = open_guesthouse()
    stay = bill_the_unpaid_nights(owner, desk)
    spare = book(desk, "2", "Bo Berg", "b", "2027-01-12", "2027-01-14")
    chosen = if end is :stay_deleted { spare } else { stay }
    expect link_nights(desk, chosen, "2027-01-12", "2027-01-14").status() == 204
    expect desk.get(second_month).json_at("to_pay") == "30.00"

    _ = match end {
      :undone => desk.delete("{second_month}/lines/1/link")
      :made_again => link_nights(desk, stay, "", "")
      :stay_deleted => desk.delete(spare)
      :uploaded_again => upload(desk, "2027-02", ["1,Ann Lee,2027-01-10,2027-01-14,30"])
    }

    report = desk.get(second_month)
    expect report.json_at("to_pay") == "15.00"
    expect not report.json_at("lines.0.link").contains("check_")
  })
}

// Ann slept January's two nights, and February's statement bills them. Returns her stay's path.
fn bill_a_tie(desk: TestClient) -> Text {
  stay = book(desk, "1", "Ann Lee", "a", "2027-01-30", "2027-02-03")
  _ = desk.post("{stay}/outcome", `{"status":"left_early","on":"2027-02-01"}`)
  _ = upload(desk, "2027-02", ["1,Ann Lee,2027-01-30,2027-02-03,30"])
  stay
}

test "a line that ties with the month's exempt nights is paid once its own are chosen by hand" {
  with_server(() => {
    (_, desk) = open_guesthouse()
    stay = bill_a_tie(desk)
    expect disputes(desk.get(second_month))
      == ["1 2027-02-01 15.00 left_early", "1 2027-02-02 15.00 left_early"]
    expect link_nights(desk, stay, "2027-01-30", "2027-02-01").status() == 204
    expect desk.get(second_month).json_at("to_pay") == "30.00"
    expect link_nights(desk, stay, "2027-01-30", "2027-01-31").status() == 204
    expect disputes(desk.get(second_month)) == ["1 2027-01-30 15.00 overcharged"]
  })
}

test "dates by hand come together, and hold at least one of the line's own nights and no other" {
  with_server(() => {
    (_, desk) = open_guesthouse()
    stay = bill_a_tie(desk)
    seen = approval(desk, "2027-02")
    for (check_in, check_out) in [
      ("2027-01-30", ""),
      ("", "2027-02-01"),
      ("2027-01-31", "2027-01-31"),
      ("2027-02-01", "2027-01-30"),
      ("2027-01-29", "2027-02-01"),
      ("2027-02-01", "2027-02-04"),
    ] {
      refusal = link_nights(desk, stay, check_in, check_out)
      expect refusal.status() == 400 and refusal.text_at("error") == "bad_dates"
      expect approval(desk, "2027-02") == seen
    }

    _ = upload(desk, "2027-02", ["1,Ann Lee,,,30"])
    undated = approval(desk, "2027-02")
    expect link_nights(desk, stay, "2027-01-30", "2027-02-01").status() == 400
    expect approval(desk, "2027-02") == undated
  })
}

type Offset = Int where 0 <= it <= 4
type Cents = Int where 1 <= it <= 8_000

// The line's dates, from 30 January to 3 February.
fn day(offset: Int) -> Text {
  "{date("2027-01-30").plus_days(offset) else panic("it's in 2027")}"
}

test "a line is judged as if the file had whichever of its dates are chosen by hand" (
  nights_slept: Offset,
  nights_paid: Offset,
  cents: Cents,
) {
  set_time_limit(2m)
  with_server(() => {
    (owner, desk) = open_guesthouse()
    stay = book(desk, "1", "Ann Lee", "a", day(0), day(4))
    if nights_paid > 0 {
      _ = upload(desk, "2027-01", ["1,Ann Lee,{day(0)},{day(nights_paid)},60"])
      expect accept(owner, "2027-01").status() == 200
    }

    if nights_slept < 4 {
      (status, on) = if nights_slept == 0 {
        ("cancelled", day(-7))
      } else {
        ("left_early", day(nights_slept))
      }

      outcome = json.object().put("status", status).put("on", on).finish()
      expect desk.post("{stay}/outcome", outcome).status() == 200
    }

    amount = "{Money.units(cents)}"
    for first in 0..4 {
      for end in first + 1..=4 {
        _ = upload(desk, "2027-02", ["1,Ann Lee,{day(first)},{day(end)},{amount}"])
        printed = desk.get(second_month)
        _ = upload(desk, "2027-02", ["1,Ann Lee,{day(0)},{day(4)},{amount}"])
        expect link_nights(desk, stay, day(first), day(end)).status() == 204
        chosen = desk.get(second_month)
        for field in ["to_pay", "disputes", "items"] {
          expect chosen.json_at(field) == printed.json_at(field)
        }

        shown = json.decode<Report>(chosen.body)
        expect shown.to_pay + shown.disputed == Money.units(cents)
        for item in shown.items.filter(it => it.accepted > 0) {
          expect item.night is some(night) and night < date(day(nights_slept))
        }
      }
    }
  })
}

test "a credit cancels a charge by the file's dates, whichever were chosen by hand" {
  with_server(() => {
    (_, desk) = open_guesthouse()
    stay = bill_a_tie(desk)
    _ = upload(desk, "2027-02", [
      "1,Ann Lee,2027-01-30,2027-02-03,30",
      "1,Ann Lee,2027-01-30,2027-02-01,-30",
      "1,Ann Lee,2027-01-30,2027-02-03,-30",
    ])
    expect link_nights(desk, stay, "2027-01-30", "2027-02-01").status() == 204
    report = desk.get(second_month)
    expect List.filled_by(3, at => report.text_at("lines.{at}.link.how"))
      == ["reversed", "unmatched", "reversed"]
  })
}
