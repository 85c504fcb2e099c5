// Households for tests to paint. What a test expects comes from the log's own lines, and what it
// finds comes from the finished SVG.
import ./crayon { Point, point }
import ./picture { Group, Mark, groups }
import ./sample_logs { paint_log }

const names: List<Text> = [
  "Mum",
  "Dad",
  "Zoë",
  "美咲",
  "Great Aunt Wilhelmina Featherstonehaugh",
  "Jo",
  "Бабушка Аня Петровна",
  "Al",
]

// Every log covers the whole of February 2027.
pub const month = 28 * 24 * 60

// When in the month someone's chores are done.
pub type Habit = steady | early | late | holiday | slowing

fn minute_of(habit: Habit, chore: Int, chores: Int) -> Int {
  match habit {
    :steady => month * (chore + 1) / (chores + 1)
    :early => chore
    :late => month - chores + chore
    :holiday => if chore < chores / 2 { chore * 3 } else { month - (chores - chore) * 3 }
    :slowing => month * chore * chore / (chores * chores)
  }
}

// How someone spends the gaps before, between and after their chores.
pub type Travel = homebody | commuter | newcomer | leaver | visitor

// `minutes` says when each chore was done, oldest first.
pub data Sitter { name: Text, minutes: List<Int>, travel: Travel }

// The time from one chore to the next, which begins with `away` minutes away from home.
data Gap { start: Int, length: Int, away: Int }

fn Sitter.gaps(self) -> List<Gap> {
  times = [0] + @minutes + [month]
  List.filled_by(times.size - 1, i => {
    length = times[i + 1] - times[i]
    away = match @travel {
      :homebody => 0
      :commuter => length / 4
      :newcomer => if i == 0 { length * 4 / 5 } else { 0 }
      :leaver => if i == @minutes.size { length } else { 0 }
      :visitor => length
    }

    Gap { start: times[i], length, away }
  })
}

pub fn Sitter.chores(self) -> Int { @minutes.size }

// Returns the minutes at home before, between and after the chores.
pub fn Sitter.lapses(self) -> List<Int> { @gaps().map(gap => gap.length - gap.away) }

pub fn Sitter.days_away(self) -> Int { @gaps().sum(gap => gap.away) / 1440 }

fn Sitter.is_excused(self) -> Bool { @gaps().sum(gap => gap.away) > month / 2 }

fn Sitter.is_absent(self) -> Bool { @chores() == 0 and @days_away() == 28 }

fn Sitter.idleness(self) -> Int { @lapses().sum(lapse => lapse * lapse) }

// `absent` has the names of those who are in the log, but aren't among the sitters.
pub data Portrait { sitters: List<Sitter>, absent: List<Text>, svg: Text }

fn log_line(minute: Int, name: Str, job: Str) -> Text {
  clock = "{(minute / 60 % 24).zero_pad(2)}:{(minute % 60).zero_pad(2)}"
  "2027-02-{(1 + minute / 1440).zero_pad(2)} {clock},{name},{job}\n"
}

fn log_text(sitters: [Sitter]) -> Text {
  var text = "when,who,what\n"
  for sitter in sitters {
    text.add("2027-02-01,{sitter.name},\n2027-02-28,{sitter.name},\n")
    for minute in reverse sitter.minutes { text.add(log_line(minute, sitter.name, "dishes")) }
    for gap in sitter.gaps() {
      if gap.away > 0 { text.add(log_line(gap.start, sitter.name, "away")) }
      if 0 < gap.away < gap.length {
        text.add(log_line(gap.start + gap.away, sitter.name, "back"))
      }
    }
  }

  text
}

fn paint_travelers(people: [(Int, Habit, Travel)], first_name: Int, seed: u64) -> Portrait {
  everyone = List.filled_by(people.size, i => {
    (chores, habit, travel) = people[i]
    Sitter {
      name: names[(first_name + i) % names.size],
      minutes: List.filled_by(chores, chore => minute_of(habit, chore, chores)),
      travel,
    }
  })

  Portrait {
    sitters: everyone.filter(person => not person.is_absent()),
    absent: everyone.filter(person => person.is_absent()).map(person => person.name),
    svg: paint_log(log_text(everyone), seed),
  }
}

fn paint(people: [(Int, Habit)], first_name: Int, seed: u64) -> Portrait {
  paint_travelers(
    people.map(((chores, habit)) => (chores, habit, Travel.homebody)),
    first_name,
    seed,
  )
}

pub type Chores = Int where 0 <= it <= 24
type People = List<(Chores, Habit)> where 1 <= it.size <= 6

// A household for a test to generate.
pub data Family { people: People, first_name: u8, seed: u64 }

pub fn Family.portrait(self) -> Portrait {
  paint(@people.map(((chores, habit)) => (Int(chores), habit)), @first_name, @seed)
}

type Travelers = List<(Chores, Habit, Travel)> where 1 <= it.size <= 6

// The same, with trips.
pub data TravelingFamily { people: Travelers, first_name: u8, seed: u64 }

// If everyone would be absent, a newcomer joins them, so that there's something to draw.
pub fn TravelingFamily.portrait(self) -> Portrait {
  var people = @people.map(((chores, habit, travel)) => (Int(chores), habit, travel))
  if people.all(person => person is (0, _, :leaver | :visitor)) {
    people.push((0, :steady, :newcomer))
  }

  paint_travelers(people, @first_name, @seed)
}

pub fn steady_portrait(counts: [Int], seed: u64) -> Portrait {
  paint(counts.map(count => (count, Habit.steady)), 0, seed)
}

// The log of a year or two, which has far more chores than a `Family` does.
pub type ManyChores = Int where 79 <= it <= 1500
pub data BusyFamily { most: ManyChores, others: [(u8, Habit); 2], seed: u64 }

// Each of the others did a share of that, from nothing to all but one chore.
pub fn BusyFamily.portrait(self) -> Portrait {
  others = @others.map(((share, habit)) => ((@most - 1) * share / 255, habit))
  paint([(Int(@most), Habit.steady)] + others, 0, @seed)
}

// Everyone's number of chores, in households that are seldom generated.
const awkward_counts: List<List<Int>> = [
  [0],
  [1],
  [0, 0, 0, 0],
  [1, 0],
  [2, 1],
  [10, 9],
  [100, 99],
  [78, 1, 0],
  [200, 3, 2, 1, 1],
  [9, 9, 9, 9, 9, 9, 9, 9],
  [30, 29, 28, 27, 26, 25, 24, 3],
]

// In these, someone's long lapse takes most of the foliage from the idlest.
const lopsided: List<List<(Int, Habit)>> = [
  [(60, :early), (52, :steady)],
  [(9, :early), (3, :steady)],  // This leaves just half a shrub.
  [(5, :late), (4, :steady)],
  [(100, :late), (99, :steady)],
  [(200, :early), (4, :steady)],
  [(12, :steady), (11, :early), (10, :steady)],
  [(9, :steady), (8, :steady), (8, :early), (8, :holiday), (8, :steady)],
]

// In these, time away leaves someone with little foliage, or none.
const well_traveled: List<List<(Int, Habit, Travel)>> = [
  [(0, :steady, :newcomer)],
  [(2, :steady, :visitor), (1, :steady, :visitor)],
  [(0, :steady, :homebody), (0, :steady, :newcomer), (0, :steady, :leaver)],
  [(1, :early, :homebody), (0, :steady, :homebody), (0, :steady, :newcomer)],
  [(9, :steady, :leaver), (4, :steady, :commuter), (0, :steady, :visitor)],
  [(200, :steady, :commuter), (100, :holiday, :visitor), (90, :early, :commuter)],
]

// In these, someone is excused, and mostly did less than the idlest.
const with_excuses: List<List<(Int, Habit, Travel)>> = [
  [(0, :steady, :newcomer), (0, :steady, :newcomer)],
  [(3, :steady, :homebody), (0, :steady, :newcomer)],
  [(3, :early, :leaver), (2, :steady, :homebody)],
  [(3, :steady, :homebody), (1, :steady, :homebody), (0, :steady, :newcomer)],
  [(5, :steady, :homebody), (4, :steady, :homebody), (1, :early, :leaver)],
  [(9, :steady, :homebody), (8, :early, :homebody), (8, :late, :homebody), (7, :late, :newcomer)],
  [
    (40, :steady, :homebody),
    (10, :steady, :commuter),
    (2, :early, :leaver),
    (0, :steady, :newcomer),
  ],
  [(200, :steady, :homebody), (199, :steady, :homebody), (198, :steady, :visitor)],
]

// The test that calls this is run for each awkward household, with each habit, and for each
// lopsided or well-traveled one, or one with excuses.
pub fn each_awkward_portrait() -> Portrait {
  if each(false, true) {
    return paint_travelers(each(well_traveled + with_excuses), 2, 0)
  }

  if each(false, true) { return paint(each(lopsided), 2, 0) }
  (counts, habit) = (each(awkward_counts), each(Habit.all))
  paint(counts.map(count => (count, habit)), 2 * Int(habit), u64(Int(habit)))
}

pub fn Portrait.did_most(self, sitter: Sitter) -> Bool {
  sitter.chores() > 0 and @sitters.all(other => other.chores() <= sitter.chores())
}

// The excused don't count.
pub fn Portrait.did_least(self, sitter: Sitter) -> Bool {
  fewest = @sitters.filter(other => not other.is_excused()).map(other => other.chores()).min()
  not sitter.is_excused() and not @did_most(sitter) and fewest == sitter.chores()
}

// Foliage goes by the square of a lapse, and the leafiest has two shrubs' worth if any of the
// idlest is short of one. So half a shrub is a quarter of the leafiest's.
pub fn Portrait.has_cover(self, sitter: Sitter) -> Bool {
  @did_least(sitter) and @sitters.filter(other => @did_least(other)).all(idler => {
    idler.idleness() > 0 and @sitters.all(other => 4 * idler.idleness() >= other.idleness())
  })
}

// If someone did fewer chores, the log alone doesn't say whether a crouch is tall enough, so this
// goes by the legs. lineup.tests checks that choice.
pub fn Portrait.is_shrub(self, sitter: Sitter) -> Bool {
  is_last = @sitters.all(other => other.chores() >= sitter.chores())
  @has_cover(sitter) and (is_last or @parts(sitter, "limbs").is_empty())
}

// No name begins with another, so a group's title says whose it is.
pub fn Portrait.parts(self, sitter: Sitter, class: Str) -> List<Group> {
  groups(@svg, class).filter(group => group.title.starts_with(sitter.name))
}

pub fn Portrait.marks(self, sitter: Sitter, class: Str) -> List<Mark> {
  @parts(sitter, class).flat_map(group => group.marks())
}

// The head is the face's first mark, which the others are drawn on.
pub fn Portrait.head(self, sitter: Sitter) -> picture.Box { @marks(sitter, "face")[0].box() }

// Returns the ends of the segments from tail to neck, or nothing if there are no segments.
pub fn Portrait.joints(self, sitter: Sitter) -> List<Point> {
  bands = @marks(sitter, "segment").filter(mark => mark.tag == "line")
  bands.first_items(1).map(band => band.points[0]) + bands.map(band => band.points[1])
}

// The same, but with no segments there's still one joint, under the head.
pub fn Portrait.joints_or_neck(self, sitter: Sitter) -> List<Point> {
  if sitter.chores() == 0 { [@head(sitter).center() + point(0, 39.6)] } else { @joints(sitter) }
}

// The blades of grass have their roots just below the ground.
pub fn Portrait.ground(self) -> F64 {
  tufts = picture.scenery_marks(@svg).filter(mark => mark.stroke == "#3f9d38")
  tufts.sum(tuft => picture.box_around(tuft.points).bottom) / F64(tufts.size) - 8
}
