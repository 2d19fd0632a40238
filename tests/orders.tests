// An event type whose equal values can be told apart.

pub type Dish = soup | stew
pub type Portion = small | medium | large

// Two orders are equal if they're for the same dish, whatever their portions.
pub type Order { dish: Dish, portion: Portion }

pub Order is Equal {
  fn equals(self, other: Self) -> Bool { @dish == other.dish }
}

pub Order is Shown {
  fn text(self) -> Text { "{@portion} {@dish}" }
}

pub fn soup(portion: Portion) -> Order { Order { dish: :soup, portion } }
pub fn stew(portion: Portion) -> Order { Order { dish: :stew, portion } }
pub fn Order.dish(self) -> Dish { @dish }
pub fn Order.portion(self) -> Portion { @portion }
