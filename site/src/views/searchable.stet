// Lets a table's own search match titles and names, whatever autocorrect did to their marks.
import fields
import extra/data_table { Query }
import ../rules/composition { Credit }
import ../rules/names { search_text }

// A row of such a table. Its cells draw `shown`, and it's searched and sorted by the other fields.
pub data Searchable<T> { shown: T, title: Text, writers: List<Credit>, publishers: List<Credit> }

pub Searchable<T: fields.Fields> is fields.Fields

// The table's query has to go through `searchable_query`.
pub fn searchable<T: Owned>(
  take shown: T,
  title: Str,
  writers: [Credit],
  publishers: [Credit] = [],
) -> Searchable<T> {
  Searchable {
    shown,
    title: search_text(title),
    writers: writers.map(searchable_credit),
    publishers: publishers.map(searchable_credit),
  }
}

fn searchable_credit(credit: Credit) -> Credit {
  Credit { ..credit, name: search_text(credit.name), society: search_text(credit.society) }
}

pub fn searchable_query(query: Query) -> Query {
  Query { ..query, search: search_text(query.search) }
}
