// These tests run the command on logs in which someone is away long enough to be excused, or
// nearly.
import server/scenarios
import ./main { saved_poster, with_tool }
import ./picture { titles }
import ./summary { insects, verdict }

test "Ella is excused in the week of her camp, but not in the next" with scenarios {
  text = """
    when,who,what
    2027-01-04,Mum,cooked
    2027-01-05,Ella,away
    2027-01-06,Mum,washing up
    2027-01-07,Sam,bins
    2027-01-09,Mum,ironing
    2027-01-10 09:00,Ella,back
    2027-01-10 18:00,Ella,fed the cat
    2027-01-12,Mum,cooked
    2027-01-14,Sam,bins
    2027-01-17,Mum,hoovered
    """
  with_tool(() => {
    svg = saved_poster(text, "--week 2027-01-04")
    expect insects(svg) == [
      "Ella: 1 chore, away 4 days (45, 6)",
      "Mum: 3 chores (12, 48, 72, 36)",
      "Sam (we think): 1 chore (84, 84)",
    ]
    expect titles(svg, "prize") == ["Mum"] and titles(svg, "suitcase") == ["Ella"]
    expect titles(svg, "limbs").sorted() == ["Ella", "Mum"]
    expect verdict(saved_poster(text, "--week latest"))
      == (["Ella (we think)", "Mum", "Sam"], ["Mum"])
  })
}

test "trips that add up to exactly half are no excuse, but a second more is" with scenarios {
  (back, ella) = each(("12:00:00", "Ella (we think)"), ("12:00:01", "Ella"))
  text = """
    when,who,what
    2027-01-04,Mum,cooked
    2027-01-04 00:00,Ella,away
    2027-01-06 00:00,Ella,back
    2027-01-08 00:00,Ella,away
    2027-01-09 {back},Ella,back
    2027-01-10,Mum,bins
    ,Dad,
    """
  with_tool(() => {
    expect verdict(saved_poster(text, "")) == (["Dad (we think)", ella, "Mum"], ["Mum"])
  })
}

test "someone who is excused can win" with scenarios {
  text = """
    when,who,what
    2027-01-04 08:00,Mum,cooked
    2027-01-04 09:00,Mum,washing up
    2027-01-04 10:00,Mum,ironing
    2027-01-05,Mum,away
    2027-01-06,Sam,hoovered
    2027-01-07,Dad,bins
    2027-01-10,Sam,mowed
    """
  with_tool(() => {
    expect verdict(saved_poster(text, "")) == (["Dad (we think)", "Mum", "Sam"], ["Mum"])
  })
}

test "nobody is the idlest if all but the winner are excused" with scenarios {
  text = """
    when,who,what
    2027-01-04,Mum,cooked
    2026-12-28,Gran,away
    2027-01-09,Ella,home
    2027-01-10,Mum,bins
    """
  with_tool(() => {
    svg = saved_poster(text, "")
    expect verdict(svg) == (["Ella", "Mum"], ["Mum"])
    expect titles(svg, "absent") == ["Away: Gran"]
  })
}

test "the idlest may have done more than someone who is excused" with scenarios {
  text = """
    when,who,what
    2027-01-04 01:00,Mum,cooked
    2027-01-04 02:00,Mum,washing up
    2027-01-04 03:00,Mum,ironing
    2027-01-04 04:00,Mum,hoovered
    2027-01-04 05:00,Mum,mowed
    2027-01-04 18:00,Ella,fed the cat
    2027-01-05,Ella,away
    2027-01-05 10:00,Sam,bins
    2027-01-06 19:00,Sam,cooked
    2027-01-08 07:00,Sam,washing up
    2027-01-09 15:00,Sam,bins
    2027-01-10,Sam,
    """
  with_tool(() => {
    expect verdict(saved_poster(text, "")) == (["Ella", "Mum", "Sam (we think)"], ["Mum"])
  })
}
