import ./parser { Problem, parse }
import ./sample_logs { jobs, with_header }

test "one person may be spelled in several ways, and keeps the first" {
  log = with_header("2027-01-04,Zoë,a\n2027-01-04,Al,b\n2027-01-03, ZOE\u{308} ,c\n")
  expect jobs(log) == ["Zoë: a+c", "Al: b"]
}

test "an invisible character doesn't split a person in two" {
  pasted = each("Dad\u{200b}", "\u{200e}Dad", "D\u{ad}ad")
  expect jobs(with_header("2027-01-04,Dad,a\n2027-01-05,{pasted},b\n")) == ["Dad: a+b"]
}

test "a curly apostrophe or a blank that isn't a space doesn't split a person in two" {
  pasted = each("D’Arcy", "D'Arcy\u{2800}")
  expect jobs(with_header("2027-01-04,D'Arcy,a\n2027-01-05,{pasted},b\n")) == ["D'Arcy: a+b"]
}

test "a name has to have something to see" {
  expect with_header("2027-01-04,{each("\u{2800}", "\u{301}")},a") fails Problem.no_name(2)
}

test "a pasted heading doesn't lose the kinds" {
  log = parse(
    "when,who,what,kind{each("\u{a0}", "\u{200b}")}\n2027-01-04,Al,cooked the books,admin"
  )
  expect log.people[0].deeds_in(log.period)[0].kind == "admin"
}
