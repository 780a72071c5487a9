import ./examples { bag, cup, foil, tub }
import ./reading

fn sentence(condition: Condition, bin: Bin) -> Text { Rule { condition, bin }.sentence() }

test "a rule reads as a plain sentence" {
  expect sentence(Condition {}, :black) == "Everything goes in black."
  expect sentence(Condition { material: :plastic }, :yellow) == "Anything plastic goes in yellow."
  expect sentence(Condition { dirt: :very_dirty }, :black) == "Anything very dirty goes in black."
  expect sentence(Condition { purpose: :electrical }, :take_back)
    == "Any electrical item goes to take-back."
  expect sentence(Condition { material: :glass, purpose: :packaging }, :glass)
    == "Any glass packaging goes in the glass bank."
  expect sentence(Condition { material: :paper, dirt: :clean }, :blue)
    == "Any clean paper item goes in blue."
}

test "every rule's sentence is about just the parts that fit it, and names its bin" {
  parts = Material.all.flat_map(
    material => Purpose.all.flat_map(purpose => Dirt.all.map(dirt => Part {
      ..bag,
      material,
      purpose,
      dirt,
    }))
  )

  for material in Material.all.map(it => some(it)) + [none] {
    for purpose in Purpose.all.map(it => some(it)) + [none] {
      for dirt in DirtTest.all.map(it => some(it)) + [none] {
        condition = Condition { material, purpose, dirt }
        for bin in Bin.all {
          stated = sentence(condition, bin)
          expect reading.bin_in(stated) == bin
          expect parts.all(part => reading.is_about(stated, part) == condition.fits(part))
        }
      }
    }
  }
}

test "different rules never read the same" (a: Rule, b: Rule) {
  expect (a.sentence() == b.sentence()) == (a == b)
}

test "dirty covers both degrees of dirt, and the other tests cover one each" {
  parts = [bag, cup, tub]
  expect parts.filter(part => Condition { dirt: :clean }.fits(part)) == [bag]
  expect parts.filter(part => Condition { dirt: :dirty }.fits(part)) == [cup, tub]
  expect parts.filter(part => Condition { dirt: :very_dirty }.fits(part)) == [tub]
}

test "a part has to have every trait that's named" {
  condition = Condition { material: :plastic, dirt: :dirty }
  expect [bag, cup, foil].filter(part => condition.fits(part)) == [cup]
}
