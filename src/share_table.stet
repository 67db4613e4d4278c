// An episode's table of shares. These are nearly all of a report's lines, so their numbers are
// written straight into place, with no text made for each cell.
import unicode
import ./capture
import ./findings { Episode }
import ./ranking { largest_first, total_of }
import ./units { Limit }

// A row's first cell as it's printed, and the terminal columns that it takes.
pub type Label { text: Text, width: Size }

pub fn Label.new(name: Str) -> Label {
  // `format_table` leaves out invisible marks. The second cell stops it from trimming the first.
  text = unicode.format_table([["  {name}", "."]], []).trim_suffix("  .\n")
  Label { text, width: unicode.display_width(text) }
}

const input_heading = Label { text: "  Input", width: 7 }
const others_label = Label(capture.others_name)
const total_label = Label(capture.total_name)
const gap = 2
const percent_width = "100.0%".size

data Widths { label: Size, bytes: Size, worst_bytes: Size }

// The inputs that a table names, and those that sent something but aren't named.
data Listing { named: List<Size>, others: List<Size> }

fn Listing.of(shares: [Int], top: Limit) -> Listing {
  // Rule 10 in NOTES.md.
  claim result.named == match top {
    :all => largest_first(shares)[..]
    :at_most(count) => largest_first(shares).first_items(count)
  }

  // Rule 3. No sender's bytes are lost or counted twice.
  claim every i, share in shares { (result.named.has(i) or result.others.has(i)) == (share > 0) }

  claim if every share in shares { share >= 0 } {
    total_of(result.named, shares) + total_of(result.others, shares) == shares.sum()
  }

  var named = largest_first(shares)
  others = named.split_off(top.out_of(named.size))
  Listing { named, others }
}

// Names up to `top` inputs. Any other senders share one row, so the rows add up to the total.
pub fn write(edit out: List<u8>, labels: [Label], found: Episode, top: Limit) {
  Listing { named, others } = Listing.of(found.overall.shares, top)

  // No number is wider than its column's total.
  var widths = Widths {
    label: if others.is_empty() { total_label.width } else { others_label.width },
    bytes: max("Bytes".size, found.overall.bytes.with_commas().size),
    worst_bytes: max("In worst window".size, found.worst.bytes.with_commas().size),
  }

  for i in named { widths.label = max(widths.label, labels[i].width) }

  write_label(edit out, input_heading, widths)
  out.extend("  {"Bytes".pad_start(widths.bytes)}   Share")
  out.extend("  {"In worst window".pad_start(widths.worst_bytes)}   Share\n")
  for i in named {
    write_row(edit out, labels[i], found.overall.shares[i], found.worst.shares[i], found, widths)
  }

  if not others.is_empty() {
    bytes = others.sum(i => found.overall.shares[i])
    worst_bytes = others.sum(i => found.worst.shares[i])
    write_row(edit out, others_label, bytes, worst_bytes, found, widths)
  }

  write_row(edit out, total_label, found.overall.bytes, found.worst.bytes, found, widths)
}

fn write_row(
  edit out: List<u8>,
  label: Label,
  bytes: Int,
  worst_bytes: Int,
  found: Episode,
  widths: Widths,
) {
  write_label(edit out, label, widths)
  write_share(edit out, bytes, found.overall.bytes, widths.bytes)
  write_share(edit out, worst_bytes, found.worst.bytes, widths.worst_bytes)
  out.push('\n')
}

fn write_label(edit out: List<u8>, label: Label, widths: Widths) {
  out.extend(label.text)
  out.grow_by(widths.label - label.width, ' ')
}

// Adds two cells: the bytes, and their percentage of the total.
fn write_share(edit out: List<u8>, bytes: Int, total: Int, width: Size) {
  require 0 <= bytes <= total, total > 0

  bytes_end = out.size + gap + width
  end = bytes_end + gap + percent_width
  out.grow_to(end, ' ')
  align_right(edit out[..bytes_end], u64(bytes))

  tenths = round_to_tenths(100.0 * (F64(bytes) / F64(total)))
  align_right(edit out[..end - 3], tenths / 10)
  out[end - 3..].copy_from(['.', '0' + u8(tenths % 10), '%'])
}

// Writes the number over the end of the cell, with commas between the thousands.
inline fn align_right(edit cell: [u8], number: u64) {
  var rest = number, at = cell.size
  while rest >= 1000 {
    group = rest % 1000
    digits = [',', '0' + u8(group / 100), '0' + u8(group / 10 % 10), '0' + u8(group % 10)]
    cell[at - 4..at].copy_from(digits)
    (rest, at) = (rest / 1000, at - 4)
  }

  cell[at - 1] = '0' + u8(rest % 10)
  if rest >= 10 { cell[at - 2] = '0' + u8(rest / 10 % 10) }
  if rest >= 100 { cell[at - 3] = '0' + u8(rest / 100) }
}

// Rounds a percentage as `to_fixed(1)` does. Multiplying the float by 10 could round it up to a
// tie, so this works on its mantissa, which is `percentage * 2^shift`.
fn round_to_tenths(percentage: F64) -> u64 {
  if percentage < 0.01 { return 0 }
  bits = percentage.bits()
  mantissa = (bits & ((1 << 52) - 1)) | (1 << 52)
  shift = 1075 - Int(bits >> 52)
  (mantissa * 10 + (u64(1) << (shift - 1))) >> shift
}
