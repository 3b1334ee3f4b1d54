// What the page tests have in common.
import test_tabs { BrowserTab, css }

// Returns the texts down one column of a table, counting from 1.
pub fn column(tab: BrowserTab, table_id: Str, number: Int) -> List<Text> {
  tab.texts(css("#{table_id} tbody tr[aria-rowindex] > :nth-child({number})"))
}
