// The binary file. README.md gives its layout.
must not panic

import crc
import cursor { Cursor }
import leb128
import ./model { Exchange, Model, Process, Substance, Unit }

const magic = "SFPM"
const checksum_size = 4

// A model gets the earliest version that can hold it, so that older programs can read it too.
const first_version: u8 = 1
const company_version: u8 = 2
const title_version: u8 = 3

// The bits of a process's flags.
const confidential_flag: u8 = 1
const company_flag: u8 = 2

pub type Damaged =
  | not_a_model
  | unknown_version(u8)
  | bad_checksum
  | malformed(offset: Size)
  | invalid(model.Invalid)

pub Damaged is Shown {
  fn text(self) -> Text {
    match self {
      :not_a_model => "this isn't a model file"
      :unknown_version(number) =>
        "the file has version {number}, and only {first_version} to {title_version} are known"
      :bad_checksum => "the file is damaged or cut short: its checksum is wrong"
      :malformed(offset) => "the file is malformed at byte {offset}"
      :invalid(reason) => "{reason}"
    }
  }
}

// The string pool is always built afresh, so it has nothing that the tables don't refer to.
pub fn encode(source: Model) -> List<u8> {
  var pool = Pool {}, tables = List<u8>()
  if source.title is some(title) { put_size(edit tables, pool.position_of(title)) }

  put_size(edit tables, source.units.size)
  for unit in source.units {
    put_size(edit tables, pool.position_of(unit.name))
    put_size(edit tables, pool.position_of(unit.dimension))
    tables.put_le64(unit.scale.bits())
  }

  put_size(edit tables, source.substances.size)
  for substance in source.substances {
    put_size(edit tables, pool.position_of(substance.name))
    put_size(edit tables, substance.unit)
  }

  put_size(edit tables, source.processes.size)
  for process in source.processes {
    put_size(edit tables, pool.position_of(process.id))
    put_size(edit tables, pool.position_of(process.name))
    put_size(edit tables, process.unit)
    flags: u8 = if process.is_confidential { confidential_flag } else { 0 }
    if process.company is some(company) {
      tables.push(flags | company_flag)
      put_size(edit tables, pool.position_of(company))
    } else {
      tables.push(flags)
    }

    put_exchanges(edit tables, process.inputs)
    put_exchanges(edit tables, process.emissions)
  }

  var file = copy magic.bytes
  file.push(version_for(source))
  pool.write_to(edit file)
  file.extend(tables)
  file.put_le32(crc.crc32(0, file))
  file
}

fn version_for(source: Model) -> u8 {
  if source.title is not none { return title_version }
  has_companies = source.processes.any(process => process.company is not none)
  if has_companies { company_version } else { first_version }
}

type Pool { positions: Map<Text, Size> = Map() }

fn Pool.position_of(edit self, label: Str) -> Size {
  @positions.get_or_insert(label, @positions.size)
}

// A zero ends each string, so that two neighbors can't spell a removed name between them.
fn Pool.write_to(self, edit out: List<u8>) {
  put_size(edit out, @positions.size)
  for label, _ in @positions {
    out.extend(label)
    out.push(0)
  }
}

fn put_size(edit out: List<u8>, size: Size) { leb128.put(edit out, u64(size)) }

fn put_exchanges(edit out: List<u8>, exchanges: [Exchange]) {
  put_size(edit out, exchanges.size)
  for exchange in exchanges {
    put_size(edit out, exchange.target)
    put_size(edit out, exchange.unit)
    out.put_le64(exchange.amount.bits())
  }
}

// Whether a file begins as a model does, whatever its version and however damaged the rest is.
pub fn has_header(file: [u8]) -> Bool { file.starts_with(magic) }

pub fn decode(file: [u8]) -> Model fails Damaged {
  // Only a release proves `must not panic`, but `stet prove` proves this.
  claim never panics

  if not has_header(file) or file.size <= magic.size + checksum_size { fail :not_a_model }
  version = file[magic.size]
  if not (first_version <= version <= title_version) { fail :unknown_version(version) }
  body = file[..file.size - checksum_size]
  if file.le32(body.size) != crc.crc32(0, body) { fail :bad_checksum }

  read_body(body, version) catch e {
    match e {
      cursor.Error(error) => fail :malformed(error.offset)
      model.Invalid(reason) => fail :invalid(reason)
      Damaged(damage) => fail damage
    }
  }
}

// Lists grow as their records are read, so a false count can't make it allocate much.
fn read_body(body: [u8], version: u8) -> Model {
  var reader = cursor.new(body)
  _ = reader.bytes(magic.size + 1)
  pool = read_pool(edit reader)
  title: Text? = if version == title_version { read_label(edit reader, pool) } else { none }

  var units = List<Unit>(), unit_names = Keys { what: "unit" }
  for _ in 0..reader.varint_size() {
    name = unit_names.read(edit reader, pool)
    dimension = read_label(edit reader, pool)
    units.push(Unit { name, dimension, scale: F64.from_bits(reader.le64()) })
  }

  var substances = List<Substance>(), substance_names = Keys { what: "substance" }
  for _ in 0..reader.varint_size() {
    name = substance_names.read(edit reader, pool)
    substances.push(Substance { name, unit: reader.varint_size() })
  }

  var processes = List<Process>(), ids = Keys { what: "process" }
  for _ in 0..reader.varint_size() {
    processes.push(read_process(edit reader, version, pool, edit ids))
  }

  if not reader.is_at_end() { fail Damaged.malformed(reader.position()) }
  Model.new(units, substances, processes, title)
}

fn read_pool(edit reader: Cursor) -> List<Text> {
  var pool = List<Text>()
  for _ in 0..reader.varint_size() {
    offset = reader.position()
    label = reader.bytes_until(0).utf8() else fail Damaged.malformed(offset)
    if not model.is_label(label) { fail model.Invalid.bad_label }
    pool.push(label)
  }

  pool
}

fn read_label(edit reader: Cursor, pool: [Text]) -> Text {
  offset = reader.position()
  pool.get(reader.varint_size()) else fail Damaged.malformed(offset)
}

// The names that tell one table's records apart. `Model.new` refuses a repeat too, but by then a
// small file could have filled memory with copies of one long name.
type Keys { what: Text, seen: Set<Text> = Set() }

fn Keys.read(edit self, edit reader: Cursor, pool: [Text]) -> Text {
  key = read_label(edit reader, pool)
  if not @seen.add(key) { fail model.Invalid.duplicate(@what, key) }
  key
}

fn read_process(edit reader: Cursor, version: u8, pool: [Text], edit ids: Keys) -> Process {
  id = ids.read(edit reader, pool)
  name = read_label(edit reader, pool)
  unit = reader.varint_size()
  offset = reader.position()
  flags = reader.u8()
  known_flags = if version == first_version {
    confidential_flag
  } else {
    confidential_flag | company_flag
  }

  if (flags & ~known_flags) != 0 { fail Damaged.malformed(offset) }
  is_confidential = (flags & confidential_flag) != 0
  company: Text? = if (flags & company_flag) != 0 { read_label(edit reader, pool) } else { none }

  inputs = read_exchanges(edit reader)
  emissions = read_exchanges(edit reader)
  Process { id, name, unit, is_confidential, company, inputs, emissions }
}

fn read_exchanges(edit reader: Cursor) -> List<Exchange> {
  var exchanges = List<Exchange>()
  for _ in 0..reader.varint_size() {
    target = reader.varint_size()
    unit = reader.varint_size()
    exchanges.push(Exchange { target, unit, amount: F64.from_bits(reader.le64()) })
  }

  exchanges
}
