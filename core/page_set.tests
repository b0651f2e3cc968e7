type File = Int where 1 <= it <= 3
type Page = Int where 0 <= it <= 20
type Change = add(File, Page, Page) | remove(File, Page, Page) | cut(File, Page)

test "a page set is as large as a Set of the same pages" (changes: List<Change>) {
  var pages = PageSet.new(), plain = Set<(Int, Int)>()
  for change in changes {
    match change {
      :add(file, from, to) => {
        pages.add(file, from, to)
        for page in from..to { plain.add((file, page)) }
      }
      :remove(file, from, to) => {
        expect pages.has_any(file, from, to)
          == plain.any(((owner, page)) => owner == file and from <= page < to)
        pages.remove(file, from, to)
        plain.retain(((owner, page)) => owner != file or not from <= page < to)
      }
      :cut(file, from) => {
        pages.remove(file, from)
        plain.retain(((owner, page)) => owner != file or page < from)
      }
    }

    expect pages.size == plain.size
  }
}
