// The state of a trial's categories. Only this module changes it.
//
// A category is known by its index in the plan, which never changes. The names in force are in the
// trial's public plan, so the calls that change a name are given that list to edit as well.

import ./dealer { Dealer, Place }
import ./design { Design, Ratio }
import ./seed { Seed, Stream }

pub data Category {
  dealer: Dealer,
  // Whether it takes new subjects for now.
  is_open: Bool,
}

pub type Categories {
  // In the plan's order.
  pub readonly all: List<Category> = [],
  // Each category's index, by its name in force.
  indexes: Map<Text, Int> = Map(),
  // How many categories began with each name.
  first_name_counts: Map<Text, Int> = Map(),
}
  // A category draws from the name that it began with, and the number before it that did too.
  claim every index, category in @all {
    category.dealer.stream.namesakes
      == @first_names()[..index].count(name => name == category.dealer.stream.first_name)
  }

  claim every name: Text {
    (@first_name_counts.get(name) else 0) == @first_names().count(other => other == name)
  }

  // No two categories share their draws.
  claim every a in 0..@all.size, b in 0..a { @all[a].dealer.stream != @all[b].dealer.stream }

// Has no categories yet, but room for this many.
pub fn Categories.with_room_for(count: Size) -> Categories {
  var categories = Categories {}
  categories.all.reserve(count)
  categories.indexes.reserve(count)
  categories.first_name_counts.reserve(count)
  categories
}

// Returns the index of the category that now has this name.
pub fn Categories.index_of(self, name: Str) -> Int? { @indexes.get(name) }

// Puts a new category last. It's open, and has dealt nothing.
pub fn Categories.add(edit self, name: Str, ratio: Ratio, edit names: List<Text>) {
  proved require @are_named(names) and not names.has(name)
  claim names == old names + [name] and @are_named(names)
  claim @first_names() == (old self).first_names() + [name]
  claim @all.size == old @all.size + 1
    and every at, before in old @all { identical(@all[at], before) }
  claim @all.last() is some(added)
    and added.dealer.ratio == ratio
    and added.dealer.places.size == 0
    and added.dealer.latest_rounds() == 0
  claim @places_dealt() == (old self).places_dealt()
  claim every other: Text {
    @is_open(other) == (other == name or (old self).is_open(other))
  }

  @indexes[name] = @all.size
  names.push(name)

  edit count = @first_name_counts.get_or_insert(name, 0)
  stream = Stream { first_name: name, namesakes: count }
  count += 1
  @all.push(Category { dealer: Dealer(ratio, stream), is_open: true })
}

// Gives a category another name, and frees the one that it had.
pub fn Categories.rename(edit self, index: Int, to: Str, edit names: List<Text>) {
  proved require @are_named(names) and 0 <= index < names.size and not names.has(to)
  spec from = old names[index]
  claim @are_named(names) and @same_but_for_names(old self)
  claim every other: Text {
    @is_open(other)
      == if other == to {
        (old self).is_open(from)
      } else {
        other != from and (old self).is_open(other)
      }
  }

  @indexes.swap_remove(names[index])
  @indexes[to] = index
  names[index] = to
}

pub fn Categories.set_open(edit self, index: Int, is_open: Bool) {
  claim every name: Text {
    @is_open(name) == if @index_of(name) == index { is_open } else { (old self).is_open(name) }
  }

  @all[index].is_open = is_open
}

// Deals a category's next place.
pub fn Categories.deal(edit self, index: Int, design: Design, seed: Seed) -> Place {
  proved require 0 <= index < @all.size and design.ratio == @all[index].dealer.ratio
  claim @all.size == old @all.size and @first_names() == (old self).first_names()
  claim every at, before in old @all {
    if at == index { @all[at].is_open == before.is_open } else { identical(@all[at], before) }
  }

  spec earlier = (old @all)[index].dealer
  claim @all[index].dealer.places == earlier.places + [result]
  claim @all[index].dealer.latest_rounds() <= max(earlier.latest_rounds(), design.most_rounds)
  claim if earlier.is_drawn_from(seed) { @all[index].dealer.is_drawn_from(seed) }
  claim @places_dealt() == (old self).places_dealt() + 1

  @all[index].dealer.deal(design, seed)
}

// Whether a category has this name and takes new subjects.
pub spec fn Categories.is_open(self, name: Text) -> Bool {
  @indexes.get(name) is some(index) and @all.get(index) is some(category) and category.is_open
}

// The name that each category began with.
pub spec fn Categories.first_names(self) -> [Text] {
  @all.map(category => category.dealer.stream.first_name)
}

pub spec fn Categories.places_dealt(self) -> Int {
  @all.sum(category => category.dealer.places.size)
}

// Whether these are the names in force, so that `index_of` finds each of them and no other.
pub spec fn Categories.are_named(self, names: [Text]) -> Bool {
  @all.size == names.size
    and (every name: Text { (@index_of(name) is not none) == names.has(name) })
    and (every name, index in @indexes { names.get(index) == name })
    and every index, name in names { @index_of(name) == index }
}

// Whether these differ from the others at most in their names in force.
pub spec fn Categories.same_but_for_names(self, other: Categories) -> Bool {
  identical((@all, @first_name_counts), (other.all, other.first_name_counts))
}
