// The shops and other buildings that can serve as landmarks.
import json { Json }
import unicode

// `key` chooses the kind from the menu of stamps. Each icon is two columns wide.
pub table Kind      | key: Char | icon: Str | english: Str        | japanese: Str {
  bakery            | 'b'       | "🍞"      | "bakery"            | "パン屋"
  convenience_store | 'c'       | "🏪"      | "convenience store" | "コンビニ"
  post_office       | 'p'       | "🏣"      | "post office"       | "郵便局"
  bank              | 'a'       | "🏦"      | "bank"              | "銀行"
  police_box        | 'k'       | "🚓"      | "police box"        | "交番"
  drugstore         | 'd'       | "💊"      | "drugstore"         | "薬局"
  cafe              | 'e'       | "☕"      | "cafe"              | "喫茶店"
  bookshop          | 'o'       | "📚"      | "bookshop"          | "本屋"
  florist           | 'f'       | "🌷"      | "florist"           | "花屋"
  ramen_shop        | 'r'       | "🍜"      | "ramen shop"        | "ラーメン屋"
  supermarket       | 's'       | "🛒"      | "supermarket"       | "スーパー"
  clinic            | 'h'       | "🏥"      | "clinic"            | "医院"
}

// The name is empty if the shop hasn't been given one.
pub data Shop { kind: Kind, name: Text = "" }

pub Shop is Json

// Two shops of one kind can be told apart only if both have names, and the names differ.
pub fn Shop.could_pass_for(self, other: Shop) -> Bool {
  @kind == other.kind
    and (@name.is_empty() or other.name.is_empty() or name_key(@name) == name_key(other.name))
}

// A Japanese keyboard types letters in full width as readily as in half.
fn name_key(name: Str) -> Text { unicode.name_key(unicode.nfkc(name)) }
