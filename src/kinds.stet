// Sorts jobs into kinds, and gives each kind a crayon.
import unicode
import ./log { Deed }
import ./names { comparable }

// Leaf green and bark brown are left out, so that work can't be mistaken for camouflage.
pub table Crayon | wax: Str {
  blue           | "#2a6fdb"
  red            | "#e5312b"
  yellow         | "#ffcf1f"
  purple         | "#8a3fc4"
  orange         | "#ff8519"
  pink           | "#ff8fc0"
  turquoise      | "#19c3cf"
  magenta        | "#d4198a"
  navy           | "#232a78"
  black          | "#33302f"
  lilac          | "#c3a8f5"
  sky            | "#9fd3ff"
  maroon         | "#8c1530"
  peach          | "#ffc39b"
  gray           | "#9a9aa2"
}

// Everyday kinds keep their crayon from one poster to the next. A cue matches the start of a word,
// or a whole word if it ends in a period. The first row that has a matching cue wins, so "clean the
// litter tray" is pet care.
table Everyday | crayon: Crayon | cues: Str {
  pets         | :pink          | "pet.,pets.,dog,cat.,cats.,litter,hamster,rabbit,walkies"
  fixing       | :navy          | "fix,repair,mend,diy.,unblock,bulb,assembl"
  dishes       | :blue          | "dish,wash up,washed up,washing up,dried up,drying up,pans."
  bins         | :black         | "bin.,bins.,trash,rubbish,garbage,recycl,compost"
  garden       | :turquoise     | "garden,mow,lawn,weed,plant,rake,raking,hedge,yard"
  cleaning     | :yellow        | "clean,vacuum,hoover,mop,sweep,swept,dust,scrub,wipe,wiping"
  laundry      | :purple        | "laundry,iron,fold,sock,clothes,towel,sheets,the washing"
  shopping     | :orange        | "shop,grocer,errand,buy,bought"
  tidying      | :magenta       | "tidy,tidie,bed.,beds.,toys.,put away,declutter"
  cooking      | :red           | "cook,bake,baking,dinner,lunch,breakfast,supper,meal"
}

const odd_jobs = "odd jobs"

fn Everyday.matches(self, words: Str) -> Bool {
  @cues.split(',').any(cue => words.contains(" {cue.replace(".", " ")}"))
}

// The log's own word for the kind comes first. A job that isn't recognized is a kind by itself.
fn kind_of(deed: Deed) -> Text {
  if not deed.kind.is_empty() { return unicode.lower(deed.kind) }
  job = comparable(deed.job)
  words = " {unicode.split_where(job, c => not unicode.is_letter(c)).join(" ")} "
  everyday =
    Everyday.all.first_where(kind => kind.matches(words)) else return unicode.lower(deed.job)
  everyday.name
}

// The poster's key: which crayon stands for which kind, commonest kind first. A kind may be
// spelled in several ways, so both maps go by its `comparable` form.
pub type Palette { pub readonly crayons: Map<Text, Crayon>, spellings: Map<Text, Text> }

// Other kinds get the crayons that this log's everyday kinds don't need. When those run out, the
// rarest kinds share the gray one, as odd jobs.
pub fn Palette.new(deeds: [Deed]) -> Palette {
  var counts = Map<Text, Int>(), spellings = Map<Text, Text>()
  spellings[odd_jobs] = odd_jobs
  for deed in deeds {
    spelled = kind_of(deed)
    kind = comparable(spelled)
    counts.increment(kind)
    if not spellings.has(kind) { spellings[kind] = spelled }
  }

  taken = Everyday.all.filter(kind => counts.has(kind.name)).map(kind => kind.crayon)
  var spare = Crayon.all.filter(crayon => crayon != :gray and not taken.has(crayon)).reversed()
  var crayons = Map<Text, Crayon>()
  for kind in counts.entry_list().sorted_by(entry => -entry.value) {
    if Everyday.from_name(kind.key) is some(everyday) {
      crayons[kind.key] = everyday.crayon
    } else if kind.key != odd_jobs and spare.pop() is some(crayon) {
      crayons[kind.key] = crayon
    } else {
      crayons[odd_jobs] = :gray
    }
  }

  Palette { crayons, spellings }
}

pub fn Palette.spelling(self, kind: Str) -> Text {
  @spellings.get(kind) else panic("a kind that has a crayon has a spelling")
}

pub fn Palette.crayon_for(self, deed: Deed) -> Crayon {
  @crayons.get(comparable(kind_of(deed))) else :gray
}
