import tasks

fn sample() -> Model {
  Model.new(
    [Unit { name: "kg", dimension: "mass", scale: 1.0 }],
    [Substance { name: "CO2", unit: 0 }],
    [
      Process {
        id: "ore",
        name: "ore",
        unit: 0,
        is_confidential: true,
        inputs: [Exchange { target: 0, amount: 0.5, unit: 0 }],
        emissions: [Exchange { target: 0, amount: -2.0, unit: 0 }],
      },
    ],
  )
}

// The sample without its checksum, worked by hand from the layout in README.md.
fn sample_body() -> List<u8> {
  concat([
    "SFPM\u{1}",
    "\u{4}kg\u{0}mass\u{0}CO2\u{0}ore\u{0}",
    [1, 0, 1, 0, 0, 0, 0, 0, 0, 0xf0, 0x3f],  // The units start at byte 22,
    [1, 2, 0],                                // the substances at 33,
    [1, 3, 3, 0, 1],                          // the processes at 36,
    [1, 0, 0, 0, 0, 0, 0, 0, 0, 0xe0, 0x3f],  // the inputs at 41,
    [1, 0, 0, 0, 0, 0, 0, 0, 0, 0, 0xc0],     // and the emissions at 52.
  ])
}

fn sealed(take body: List<u8>) -> List<u8> {
  body.put_le32(crc.crc32(0, body))
  body
}

fn with_byte(offset: Size, byte: u8) -> List<u8> {
  var body = sample_body()
  body[offset] = byte
  sealed(body)
}

test "the layout, worked by hand" {
  expect encode(sample()) == sealed(sample_body())
  expect decode(sealed(sample_body())).processes == sample().processes
}

// A file of the second version, with one process, whose flags are at byte 34.
fn company_file(flags: u8, company: u8) -> List<u8> {
  sealed(concat([
    "SFPM\u{2}",
    "\u{3}kg\u{0}ore\u{0}Acme\u{0}",
    [1, 0, 0, 0, 0, 0, 0, 0, 0, 0xf0, 0x3f],
    [0],
    [1, 1, 1, 0, flags, company, 0, 0],
  ]))
}

test "the layout with a company, worked by hand" {
  (flags, is_confidential) = each((u8(2), false), (u8(3), true))
  ore = Process { id: "ore", name: "ore", unit: 0, is_confidential, company: "Acme" }
  source = Model.new([Unit { name: "kg", dimension: "kg", scale: 1.0 }], [], [ore])
  expect encode(source) == company_file(flags, 2)
  expect decode(company_file(flags, 2)).processes == [ore]
  expect decode(company_file(flags + 4, 2)) fails :malformed(34)
  expect decode(company_file(flags, 3)) fails :malformed(35)
}

// A file of the third version, with a company. The reference to its title is at byte 23.
fn titled_file(title: u8) -> List<u8> {
  sealed(concat([
    "SFPM\u{3}",
    "\u{4}2026\u{0}kg\u{0}ore\u{0}Acme\u{0}",
    [title],
    [1, 1, 1, 0, 0, 0, 0, 0, 0, 0xf0, 0x3f],
    [0],
    [1, 2, 2, 0, 2, 3, 0, 0],
  ]))
}

test "the layout with a title, worked by hand" {
  ore = Process { id: "ore", name: "ore", unit: 0, company: "Acme" }
  source = Model.new([Unit { name: "kg", dimension: "kg", scale: 1.0 }], [], [ore], title: "2026")
  expect encode(source) == titled_file(0)
  expect decode(titled_file(0)).title == "2026" and decode(titled_file(0)).processes == [ore]
  expect decode(titled_file(2)).title == "ore"
  expect decode(titled_file(4)) fails :malformed(23)
}

test "the earlier versions have no title" {
  expect decode(each(sealed(sample_body()), company_file(3, 2))).title is none
}

test "any title is read back, even one that's also a name" (text: Text) {
  title = each(text, "ore", "é".repeat(500))
  if not model.is_label(title) { return }
  plain = sample()
  read_back = decode(encode(Model.new(plain.units, plain.substances, plain.processes, title)))
  expect read_back.title == title and read_back.processes == plain.processes
  expect read_back.units == plain.units and read_back.substances == plain.substances
}

test "a file that's cut short, or has any bit flipped, is refused" {
  file = each(encode(sample()), company_file(3, 2), titled_file(0))
  for offset in 0..file.size {
    expect decode(file[..offset]) fails _
    for bit in 0..8 {
      var damaged = copy file
      damaged[offset] ^= u8(1) << bit
      expect decode(damaged) fails _
    }
  }
}

test "a malformed file is refused even if its checksum is right" {
  expect decode(with_byte(0, 'X')) fails :not_a_model
  expect decode(with_byte(4, 4)) fails :unknown_version(4)
  expect decode(with_byte(4, 0)) fails :unknown_version(0)
  expect decode(with_byte(6, 0xff)) fails :malformed(6)
  expect decode(with_byte(6, '\n')) fails :invalid(:bad_label)
  expect decode(with_byte(23, 4)) fails :malformed(23)
  expect decode(with_byte(40, 2)) fails :malformed(40)
  expect decode(with_byte(42, 1)) fails :invalid(:bad_reference("ore"))
  expect decode(with_byte(52, 100)) fails :malformed(63)
  expect decode(sealed(sample_body() + [0])) fails :malformed(63)
}

// A file whose only string is as long as a name may be, and whose tables are these.
fn with_tables(tables: [List<u8>]) -> List<u8> {
  sealed(concat(["SFPM\u{1}\u{1}", "a".repeat(model.max_label_bytes), [0], tables.join([])]))
}

fn table_of(count: Size, record: [u8]) -> List<u8> {
  var table = List<u8>()
  put_size(edit table, count)
  for _ in 0..count { table.extend(record) }
  table
}

fn decode_in_16_mb(file: [u8]) {
  tasks.isolated(limits: tasks.Limits { memory: 16 << 20 }, () => { _ = decode(file) })
}

test "a small file that repeats a long name is refused without filling memory, in any table" {
  count = 100_000
  (what, file) = each(
    ("unit", with_tables([table_of(count, concat([[0, 0], 1.0.bits().le_bytes()])), [0], [0]])),
    ("substance", with_tables([[0], table_of(count, [0, 0]), [0]])),
    ("process", with_tables([[0], [0], table_of(count, [0; 6])])),
  )
  expect decode_in_16_mb(file) fails Damaged.invalid(:duplicate(found, _)) and found == what
}

test "whatever is read can be written and read back" (position: u8, byte: u8) {
  first = decode(with_byte(Int(position) % sample_body().size, byte)) catch _ { return }
  second = decode(encode(first))
  expect second.units == first.units and second.substances == first.substances
  expect second.processes == first.processes and second.title == first.title
}
