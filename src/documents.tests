import ./form_file
import ./printed { texts }

const housing: Str = embed "../examples/housing.form"

fn first_lines(printed: [List<Mark>]) -> List<Text> { printed.map(page => copy texts(page)[0]) }

test "the housing example's pages say which child they carry on with" {
  master = Master(form_file.parse(housing))
  expect first_lines(form_pages(master, Edition.standard.style(:a4)))[2] == "Child 2, continued"
  expect first_lines(sheet_pages(master, Edition.large_print.style(:a4)))[1] == "Child, continued"
}
