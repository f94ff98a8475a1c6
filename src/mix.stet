// A gas mix as people state it, in whole parts per thousand.

pub type Parts = u16 where it <= 1000

pub data Mix { helium: Parts, oxygen: Parts, nitrogen: Parts }
  where @helium + @oxygen + @nitrogen == 1000

pub const helium = Mix { helium: 1000, oxygen: 0, nitrogen: 0 }
pub const oxygen = Mix { helium: 0, oxygen: 1000, nitrogen: 0 }
pub const nitrogen = Mix { helium: 0, oxygen: 0, nitrogen: 1000 }

// Divers take air as 21% oxygen, and count its argon as nitrogen.
pub const air = Mix { helium: 0, oxygen: 210, nitrogen: 790 }

table NamedMix | mix: Mix {
  helium       | helium
  oxygen       | oxygen
  nitrogen     | nitrogen
  air          | air
}

// Returns none unless the parts make a whole mix.
pub fn from_parts(he: Int, o2: Int, n2: Int) -> Mix? {
  claim (result is not none) == (he >= 0 and o2 >= 0 and n2 >= 0 and he + o2 + n2 == 1000)
  claim if result is some(mix) { mix.helium == he and mix.oxygen == o2 and mix.nitrogen == n2 }

  if not (0 <= he <= 1000 and 0 <= o2 <= 1000 and n2 == 1000 - he - o2 and n2 >= 0) { return none }
  Mix { helium: u16(he), oxygen: u16(o2), nitrogen: u16(n2) }
}

// Reads a name, or parts such as "o2=210,he=350,n2=440". Each part has a label, because there's no
// one customary order, and swapping oxygen with helium could kill a diver.
pub fn parse(text: Str) -> Mix? {
  if NamedMix.from_name(text) is some(named) { return named.mix }

  var he: Int? = none, o2: Int? = none, n2: Int? = none
  for part in text.split(',') {
    (label, some(digits)) = part.cut('=') else return none
    parts = try digits.parse_digits(10)
    match label {
      "he" if he is none => he = parts
      "o2" if o2 is none => o2 = parts
      "n2" if n2 is none => n2 = parts
      else => return none
    }
  }

  from_parts(he else 0, o2 else 0, n2 else 0)
}

pub Mix is Shown {
  fn text(self) -> Text {
    if NamedMix.all.first_where(named => named.mix == self) is some(named) { return named.name }

    [("o2", @oxygen), ("he", @helium), ("n2", @nitrogen)]
      .filter(((_, parts)) => parts > 0)
      .map(((label, parts)) => "{label}={parts}")
      .join(",")
  }
}

pub Mix is FromText {
  misfit = "must be air, helium, oxygen, nitrogen, or whole parts that sum to 1000, as in o2=210,he=350,n2=440"

  fn read(text: Str) -> Mix? { parse(text) }
}
