// What the grower has typed for one stem. A field that's left blank keeps the value that's offered.
import ./form_field { number_or }
import ./plot { Millimetres, Stem, Year }

pub data StemForm { year: Text = "", thickness: Text = "" }

pub table Mistake | message: Str {
  year            | "Give the year in full, such as 2024."
  thickness       | "Give the thickness in whole millimetres, from 1 to 400."
}

pub fn StemForm.to_stem(self, offered: Stem) -> Stem {
  year = number_or(@year, offered.year) else fail Mistake.year
  thickness = number_or(@thickness, offered.thickness) else fail Mistake.thickness
  Stem {
    year: Year.of(year) else fail Mistake.year,
    thickness: Millimetres.of(thickness) else fail Mistake.thickness,
  }
}

const usual = Stem { year: 2020, thickness: 50 }

expect StemForm {}.to_stem(usual) == usual

expect StemForm { year: " 2024", thickness: "400" }.to_stem(usual)
  == Stem { year: 2024, thickness: 400 }

test "a number that's out of range or malformed is refused" {
  expect StemForm { year: each("24", "0", "-2024", "10000", "old") }.to_stem(usual) fails :year
  expect StemForm { thickness: each("0", "401", "6.5") }.to_stem(usual) fails :thickness
}
