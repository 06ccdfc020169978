// Planning a month's mixture, and requesting it.
import calls
import time { YearMonth }
import server/backend { Tx, User }
import ../share/measures { Amount, Purpose }
import ../share/months
import ../share/recipes { Pour, Recipe }
import ../share/shelved { ShelfBottle }
import ./access
import ./shelf
import ./state { Mixture, Stamp, State }

// `bottles` are those that may go in the mixture, and `wanted` has the pours of the stream's
// waiting requests.
pub data Choices { stream_name: Text, bottles: List<ShelfBottle>, wanted: List<Pour> }

export query choices(_user: User, db: State, stream_id: Text, month: YearMonth) -> Choices {
  waiting = db.mixtures.all_with_key(it => it.waiting, stream_id).values()
  Choices {
    stream_name: access.stream(db, stream_id).name,
    bottles: bottles_near(db, stream_id, month),
    wanted: waiting.flat_map(mixture => copy mixture.recipe.pours),
  }
}

fn bottles_near(db: State, stream_id: Str, month: YearMonth) -> List<ShelfBottle> {
  shelf.bottles_of(db, stream_id).filter(bottle => months.is_near(month, bottle.collected_on))
}

pub data Choice { stream_id: Text, month: YearMonth, bottle_ids: List<Text>, total_ml: Amount }

// Returns the new mixture's id. The pours are worked out here, and never taken from the page.
export mutation request(edit db: State, edit tx: Tx, choice: Choice, purpose: Purpose) -> Text {
  access.permit(tx, :request_mixtures)
  _ = access.stream(db, choice.stream_id)
  mixture = Mixture {
    stream_id: choice.stream_id,
    month: choice.month,
    purpose,
    recipe: recipe_for(db, choice),
    requested: Stamp.of(tx),
  }

  id = tx.new_id()
  db.mixtures.insert(id, mixture)
  id
}

pub fn recipe_for(db: State, choice: Choice) -> Recipe {
  near = bottles_near(db, choice.stream_id, choice.month)
  chosen = near.filter(bottle => choice.bottle_ids.has(bottle.id))
  if chosen.size != choice.bottle_ids.size {
    fail calls.invalid(
      "One of those bottles isn't on this month's shelf. It may have been removed, or given another date."
    )
  }

  recipes.work_out(chosen, choice.total_ml)
    else fail calls.invalid(recipes.why_not(chosen, choice.total_ml))
}
