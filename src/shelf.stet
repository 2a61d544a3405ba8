// A reader's own shelf, which has all that they've rated.
import fields
import server/backend { User }
import ./access { Viewer }
import ./shop { Rating, Shop }
import ./state { State }

pub data RatedRow {
  key id: Text,
  title: Text,
  author: Text,
  stars: Int,
  review: Text,
  is_private: Bool,
  at: Moment,
}

pub RatedRow is fields.Fields

export query rated(user: User, db: State) -> List<RatedRow> {
  rated_rows(db.shop, access.viewer(db, user))
}

fn rated_rows(shop: Shop, me: Viewer) -> List<RatedRow> {
  shop.ratings_by(me.id).map((id, rating) => rated_row(shop, id, rating, is_private: false))
    + me.notebook.ratings.map((id, rating) => rated_row(shop, id, rating, is_private: true))
}

fn rated_row(shop: Shop, id: Str, rating: Rating, is_private: Bool) -> RatedRow {
  book = shop.book(id)
  Rating { stars, review, at, .. } = rating
  RatedRow { id, title: book.title, author: book.author, stars, review, is_private, at }
}
