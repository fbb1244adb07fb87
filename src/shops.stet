// The shops and other buildings that can serve as landmarks.
import json { Json }
import unicode

// `key` chooses the kind from the menu of stamps. Each icon is two columns wide.
pub table Kind      | key: Char | icon: Str | english: Str {
  bakery            | 'b'       | "🍞"      | "bakery"
  convenience_store | 'c'       | "🏪"      | "convenience store"
  post_office       | 'p'       | "🏣"      | "post office"
  bank              | 'a'       | "🏦"      | "bank"
  police_box        | 'k'       | "🚓"      | "police box"
  drugstore         | 'd'       | "💊"      | "drugstore"
  cafe              | 'e'       | "☕"      | "cafe"
  bookshop          | 'o'       | "📚"      | "bookshop"
  florist           | 'f'       | "🌷"      | "florist"
  ramen_shop        | 'r'       | "🍜"      | "ramen shop"
  supermarket       | 's'       | "🛒"      | "supermarket"
  clinic            | 'h'       | "🏥"      | "clinic"
}

// The name is empty if the shop hasn't been given one.
pub data Shop { kind: Kind, name: Text = "" }

pub Shop is Json

// Two shops of one kind can be told apart only if both have names, and the names differ.
pub fn Shop.could_pass_for(self, other: Shop) -> Bool {
  @kind == other.kind
    and (@name.is_empty() or other.name.is_empty() or name_key(@name) == name_key(other.name))
}

// A Japanese keyboard types letters in full width as readily as in half.
fn name_key(name: Str) -> Text { unicode.name_key(unicode.nfkc(name)) }
