// A piece of music, and the people whom it pays.
import json { Json }
import unicode

// Percentages are exact to the hundredth, so 33.33 three times is 99.99 and is never rounded up.
pub type Percent = Decimal(2)
pub type Share = Percent where 0 < it <= 100

pub table Side | heading: Str | noun: Str   | usual_role: Role {
  writers      | "Writers"    | "writer"    | :composer
  publishers   | "Publishers" | "publisher" | :publisher
}

pub table Role  | label: Str      | side: Side {
  composer      | "Composer"      | :writers
  lyricist      | "Lyricist"      | :writers
  arranger      | "Arranger"      | :writers
  publisher     | "Publisher"     | :publishers
  sub_publisher | "Sub-publisher" | :publishers
}

// `society` is the one that collects their royalties, such as ASCAP, or is empty if they have none.
pub data Credit { name: Text, role: Role, society: Text, share: Share }

pub data WrongTotal { total: Percent }

// How one side's royalties are divided.
pub type Split { pub readonly credits: List<Credit> }
  claim @credits.sum(credit => credit.share.units) == 100_00

pub Split is Json

pub fn Split.new(take credits: List<Credit>) -> Split {
  claim succeeds == (credits.sum(credit => credit.share.units) == 100_00)
  claim if succeeds { result.credits == credits }

  total = Percent.units(credits.sum(credit => credit.share.units))
  if total != 100 { fail WrongTotal { total } }
  Split { credits }
}

// A composition's two sides, before or apart from its title.
pub data CreditSet { writers: Split, publishers: Split }

pub type Flaw = untitled | unnamed(side: Side) | wrong_role(side: Side)

pub type Composition {
  pub readonly title: Text,
  pub readonly writers: Split,
  pub readonly publishers: Split,
}
  claim is_named(@title)
  claim every credit in @writers.credits { is_writer(credit) }
  claim every credit in @publishers.credits { is_publisher(credit) }

pub Composition is Json

spec fn is_named(name: Str) -> Bool { unicode.trim(name).size > 0 }

// The CSV only tells a writer from a publisher by role, so its two totals of 100% rest on these.
spec fn is_writer(credit: Credit) -> Bool {
  is_named(credit.name) and credit.role is :composer | :lyricist | :arranger
}

spec fn is_publisher(credit: Credit) -> Bool {
  is_named(credit.name) and credit.role is :publisher | :sub_publisher
}

pub fn Composition.new(
  take title: Text,
  take writers: Split,
  take publishers: Split,
) -> Composition {
  claim succeeds
    == (is_named(title) and writers.credits.all(is_writer) and publishers.credits.all(is_publisher))
  claim if succeeds {
    result.title == title and result.writers == writers and result.publishers == publishers
  }

  if unicode.trim(title).is_empty() { fail Flaw.untitled }
  writers.check_side(:writers)
  publishers.check_side(:publishers)
  Composition { title, writers, publishers }
}

fn Split.check_side(self, side: Side) {
  for credit in @credits {
    if unicode.trim(credit.name).is_empty() { fail Flaw.unnamed(side) }
    if credit.role.side != side { fail Flaw.wrong_role(side) }
  }
}

pub fn Composition.credit_set(self) -> CreditSet {
  CreditSet { writers: @writers, publishers: @publishers }
}

pub fn Composition.split_for(self, side: Side) -> read Split {
  match side {
    :writers => @writers
    :publishers => @publishers
  }
}

pub fn Composition.credits(self, side: Side) -> [Credit] { @split_for(side).credits }

// Fails as `new` does.
pub fn Composition.with_split(self, side: Side, take split: Split) -> Composition {
  match side {
    :writers => Composition(@title, split, @publishers)
    :publishers => Composition(@title, @writers, split)
  }
}

// Divides 100% as evenly as hundredths allow. Those listed first get what's left over.
pub fn even_shares(count: Size) -> List<Percent> {
  require count > 0
  claim result.size == count
  claim result.sum(share => share.units) == 100_00
  claim every a in result {
    every b in result { a.units - b.units <= 1 }
  }

  least = 100_00 / count
  left_over = 100_00 % count
  var shares = List<Percent>()
  for index in 0..count {
    invariant shares.sum(share => share.units) == least * index + min(index, left_over)

    shares.push(Percent.units(if index < left_over { least + 1 } else { least }))
  }

  shares
}

// Reads a share such as 50, 33.33, 12,5 or 25%.
pub fn read_share(text: Str) -> Share? {
  number = text.trim().strip_suffix("%") else text
  Share.of(try Percent.read(number.trim().replace(",", ".")))
}

// Writes a percentage without its sign, and without decimals if it's whole.
pub fn write_percent(percent: Percent) -> Text {
  if percent.units % 100 == 0 { "{percent.units / 100}" } else { percent.text() }
}
