// These tests run the command on logs in which people leave and come back.
import server/scenarios { run_command }
import ./main { refusal, saved_poster, with_tool }
import ./picture { groups, titles }
import ./summary { days_on, insects }

test "there's nothing to draw if everyone was away" with scenarios {
  text = "when,who,what\n2027-01-01,Mum,bins\n2027-01-02,Mum,away\n2027-01-20,Dad,home\n2027-01-21,Dad,bins\n"
  day = each("2027-01-04", "2027-01-06")
  with_tool(() => {
    expect run_command("- --week {day}", input: text)
      == refusal("there's nothing to draw, since everyone was away")
  })
}

test "there's nothing to draw if only moves have dates" with scenarios {
  text = "when,who,what\n2027-01-04,Ella,away\n2027-01-10,Ella,back\n,Dad,\n"
  with_tool(() => {
    expect run_command("-", input: text)
      == refusal("there's nothing to draw, since only away, back and home lines have dates")
  })
}

test "holidays and a late arrival get suitcases, and someone who moved out is only named"
    with scenarios {
  text = """
    when,who,what
    2026-12-28,Gran,away
    2027-01-01,Mum,cooked
    2027-01-06,Ella,Back
    2027-01-02,Ella,away
    2027-01-07,Ella,put toys away
    2027-01-04,Dad,bins
    2027-01-05,Dad,away
    2027-01-06,Dad,away
    2027-01-08,Dad,cooked
    2027-01-09,Chen,home
    2027-01-09,Mum,back
    2027-01-11,Mum,bins
    """
  with_tool(() => {
    svg = saved_poster(text, "--from 2027-01-04 --to 2027-01-10")
    expect days_on(svg) == "4 January 2027 to 10 January 2027"
    expect insects(svg) == [
      "Chen: 0 chores, away 5 days (36)",
      "Dad: 2 chores, away 3 days (12, 24, 60)",
      "Ella: 1 chore, away 2 days (24, 84)",
      "Mum (we think): 0 chores (168)",
    ]
    expect titles(svg, "prize") == ["Dad"]
    expect titles(svg, "suitcase").sorted() == ["Chen", "Dad", "Ella"]
    expect titles(svg, "limbs").sorted() == ["Chen", "Dad", "Ella"]
    expect titles(svg, "absent") == ["Away: Gran"]
  })
}

test "a holiday can be written ahead, and a day out needs no suitcase" with scenarios {
  text = """
    when,who,what
    2027-01-04,Mum,cooked
    2027-01-04,Mum,away
    2027-01-20,Mum,back
    2027-01-04 09:00,Theo,away
    2027-01-04 15:00,Theo,home
    2027-01-05,Theo,bins
    """
  with_tool(() => {
    svg = saved_poster(text, "")
    expect days_on(svg) == "4 January 2027 to 5 January 2027"
    expect insects(svg) == ["Mum: 1 chore, away 1 day (12, 0)", "Theo: 1 chore (30, 12)"]
    expect titles(svg, "prize").sorted() == ["Mum", "Theo"]
    expect titles(svg, "suitcase") == ["Mum"]
  })
}

test "someone who only came home for a chore stands, with no foliage" with scenarios {
  text = """
    when,who,what
    2026-12-20,Sam,away
    2026-12-31,Mum,cooked
    2027-01-01,Mum,cooked
    2027-01-02,Sam,bins
    2027-01-02,Sam,away
    2027-01-03,Mum,ironing
    """
  with_tool(() => {
    svg = saved_poster(text, "--month 2027-01")
    expect days_on(svg) == "1 January 2027 to 3 January 2027"
    expect insects(svg) == ["Mum: 2 chores (12, 48, 12)", "Sam: 1 chore, away 3 days (0, 0)"]
    expect titles(svg, "prize") == ["Mum"]
    expect titles(svg, "limbs").has("Sam")
    expect groups(svg, "foliage")
      .all(clump => clump.title.starts_with("Mum") or clump.source.is_blank())
  })
}
