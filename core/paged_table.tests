// Three tables that share their pages, as related processes do.
type Family {
  tables: List<PagedTable> = List.filled(3, PagedTable.new()),
  pages: Pages = Pages.new(),
  counts: Counts = Counts.new(),
}

type Member = Int where 0 <= it < 3

// The pages are on both sides of the edges of the upper bitmap's words.
const page_indexes = [0, 1, 64, 130]

type Page = Int where 0 <= it < 4

type Step =
  | toggle(Page, Bool, Bool)  // Opens or closes a page's first or last number.
  | fill(Page, Bool)
  | empty(Page)
  | mark(Page, Bool)
  | fork(Member)  // The child replaces another table.
  | exec

fn numbers_in(page: Page) -> List<Size> {
  List.filled_by(page_size, offset => page_indexes[page] * page_size + offset)
}

fn Family.is_open(self, member: Member, number: Size) -> Bool {
  @tables[member].get(@pages, number) != nothing
}

fn Family.open(edit self, member: Member, number: Size, is_marked: Bool) {
  if @is_open(member, number) { return }
  @counts.retain(Object(1))
  @tables[member].put(edit @pages, edit @counts, number, Object(1), is_marked)
}

fn Family.close(edit self, member: Member, number: Size) {
  if @is_open(member, number) { @tables[member].remove(edit @pages, edit @counts, number) }
}

fn Family.perform(edit self, member: Member, step: Step) {
  var dropped = List<Object>()
  match step {
    :toggle(page, is_first, is_marked) => {
      number = numbers_in(page)[if is_first { 0 } else { page_size - 1 }]
      if @is_open(member, number) {
        @close(member, number)
      } else {
        @open(member, number, is_marked)
      }
    }
    :fill(page, is_marked) => for number in numbers_in(page) { @open(member, number, is_marked) }
    :empty(page) => for number in numbers_in(page) { @close(member, number) }
    :mark(page, is_set) => for number in numbers_in(page) {
      if @is_open(member, number) {
        @tables[member].mark(edit @pages, edit @counts, number, is_set)
      }
    }
    :fork(child) => if child != member {
      @tables[child].clear(edit @pages, edit dropped)
      @tables[child] = @tables[member].fork(edit @pages)
    }
    :exec => @tables[member].exec(edit @pages, edit dropped)
  }
}

// Returns the indexes of the pages where a table has a number open.
fn Family.pages_in_use(self, member: Member) -> List<Int> {
  var indexes = List<Int>()
  @tables[member].each(@pages, number => indexes.push(number / page_size))
  indexes.dedup()
  indexes
}

test "a page is kept just while a table has a number open in it" (steps: List<(Member, Step)>) {
  var family = Family {}
  for (member, step) in steps {
    family.perform(member, step)
    var used = Set<PageId>()
    for i, table in family.tables {
      in_use = family.pages_in_use(i)
      for index, link in table.links {
        expect (link is not :absent) == in_use.has(index)
        if link.page() is some((_, page)) { used.add(page) }
      }
    }

    expect family.pages.count() == used.size
  }
}

test "a child doesn't pay for a high number that its parent has closed" {
  var family = Family {}
  family.open(0, 7, is_marked: false)
  family.open(0, 1_000_000, is_marked: false)
  family.close(0, 1_000_000)
  family.perform(0, :fork(1))
  expect family.tables[1].links.size == 1
}
