// The shops and other buildings that can serve as landmarks.
import json { Json }

// `key` chooses the kind from the menu of stamps. Each icon is two columns wide.
pub table Kind      | key: Char | icon: Str | english: Str {
  bakery            | 'b'       | "🍞"      | "bakery"
  convenience_store | 'c'       | "🏪"      | "convenience store"
  post_office       | 'p'       | "🏣"      | "post office"
  bank              | 'a'       | "🏦"      | "bank"
  police_box        | 'k'       | "🚓"      | "police box"
  drugstore         | 'd'       | "💊"      | "drugstore"
  cafe              | 'e'       | "☕"      | "cafe"
  bookshop          | 'o'       | "📚"      | "bookshop"
  florist           | 'f'       | "🌷"      | "florist"
  ramen_shop        | 'r'       | "🍜"      | "ramen shop"
  supermarket       | 's'       | "🛒"      | "supermarket"
  clinic            | 'h'       | "🏥"      | "clinic"
}

// The name is empty if the shop hasn't been given one.
pub data Shop { kind: Kind, name: Text = "" }

pub Shop is Json
