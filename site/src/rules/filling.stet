// The rice and bean inside the leaf. The roll is a row of thin sections, each of which holds a
// whole number of portions, and the only thing that a portion can do is cross into the next
// section.

pub const section_count = 100
pub const rice_portions = 900_000
pub const bean_portions = 300_000

// Seam n lies between sections n and n + 1.
pub const seam_count = section_count - 1

// How many portions are to cross a seam. They go to the right if the number is positive.
pub data Flow { rice: Int = 0, bean: Int = 0 }

pub type Filling { pub readonly rice: List<Int>, pub readonly bean: List<Int> }
  claim holds_exactly(@rice, rice_portions)
  claim holds_exactly(@bean, bean_portions)

// No section can be in debt, since that would let the others hold more than there is.
spec fn holds_exactly(sections: [Int], portions: Int) -> Bool {
  sections.size == section_count and sections.sum() == portions and sections.all(held => held >= 0)
}

pub fn Filling.new() -> Filling {
  Filling {
    rice: List.filled(section_count, rice_portions / section_count),
    bean: List.filled(section_count, bean_portions / section_count),
  }
}

pub fn Filling.portions_in(self, section: Int) -> Int { @rice[section] + @bean[section] }

// Takes one flow for each seam. They can be anything, since no section gives more than it has.
pub fn Filling.shift(edit self, flows: [Flow]) {
  require flows.size == seam_count

  for seam, flow in flows {
    pass(edit @rice, seam, flow.rice)
    pass(edit @bean, seam, flow.bean)
  }
}

fn pass(edit sections: List<Int>, seam: Int, wanted: Int) {
  require 0 <= seam < sections.size - 1
  proved require sections.all(held => held >= 0)
  claim sections.size == old sections.size and sections.sum() == old sections.sum()
  claim sections.all(held => held >= 0)
  claim if -(old sections[seam + 1]) <= wanted <= old sections[seam] {
    sections[seam + 1] == old sections[seam + 1] + wanted
  }

  claim every other in 0..sections.size {
    other == seam or other == seam + 1 or sections[other] == (old sections)[other]
  }

  moved = wanted.clamp(-sections[seam + 1], sections[seam])
  sections[seam] -= moved
  sections[seam + 1] += moved
}
