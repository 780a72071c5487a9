// The lists that the tests share. The small one's answers can be worked out by hand.
import ./catalog { Catalog }
import ./finding { Answer }
import ./list_file
import ./rule { Condition, Rule }
import ./waste { Bin, Dirt, Item, Material, Name, Part, Purpose }

pub fn part(name: Name, material: Material, purpose: Purpose, dirt: Dirt, bin: Bin) -> Part {
  Part { name, material, purpose, dirt, bin, picture: :lump }
}

pub const cup = Part { ..part("Cup", :plastic, :packaging, :a_bit_dirty, :yellow), picture: :cup }

pub const foil = Part {
  ..part("Foil", :metal, :packaging, :a_bit_dirty, :yellow),
  picture: :foil_lid,
}

pub const band = Part { ..part("Band", :paper, :packaging, :clean, :blue), picture: :band }
pub const bag = part("Bag", :plastic, :packaging, :clean, :yellow)
pub const tub = part("Tub", :plastic, :packaging, :very_dirty, :yellow)

pub const brush = Part {
  ..part("Brush", :plastic, :hygiene, :a_bit_dirty, :black),
  note: "It never packed anything.",
}

pub const duck = part("Duck", :plastic, :household, :clean, :black)
pub const dryer = part("Dryer", :plastic, :electrical, :clean, :take_back)
pub const news = part("News", :paper, :stationery, :clean, :blue)
pub const carton = part("Carton", :paper, :packaging, :clean, :blue)
pub const tissue = part("Tissue", :paper, :hygiene, :very_dirty, :black)
pub const peel = part("Peel", :organic, :leftover, :a_bit_dirty, :brown)

pub const yoghurt = Item { body: cup, lid: foil, sleeve: band }

pub fn list_of(items: List<Item>) -> Catalog { Catalog.refusing_lookalikes(items) }

pub fn small_list() -> Catalog {
  others = [bag, tub, brush, duck, dryer, news, carton, tissue, peel].map(body => Item { body })
  list_of([yoghurt] + others)
}

// A list that was saved before names that look alike were refused.
pub fn list_with_twins() -> Catalog {
  names: List<Name> = ["Jam jar", "Jam  jar", "Tea tin", "Tea  tin"]
  items = names.map(name => Item { body: Part { ..bag, name } }) + [Item { body: duck }]
  Catalog.from_stand_in(items) else panic("the list was lost")
}

// The list with one object in another bin.
pub fn with_new_bin(list: Catalog, name: Str, bin: Bin) -> Catalog {
  var edited = list
  item = list.item_with(name) else panic("{name} isn't on the list")
  edited.put(Item { ..item, body: Part { ..item.body, bin } }, item)
  edited
}

// What a cooperative publishes, and then publishes in its place.
pub fn our_list() -> Catalog { with_new_bin(list_file.sample(), "Rubber duck", :yellow) }

pub fn corrected_list() -> Catalog {
  with_new_bin(with_new_bin(our_list(), "Rubber duck", :black), "Cracked bucket", :take_back)
}

pub const plastic_is_yellow = Rule { condition: Condition { material: :plastic }, bin: :yellow }

pub fn answer(sorted: Part, chosen: Bin) -> Answer { Answer { part: sorted, chosen } }
