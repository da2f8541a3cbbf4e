// Decides which names stand for the same donor.
import unicode

// Who a name stands for. Two names give the same Donor if they differ only in capitals and spacing.
pub type Donor = anonymous | named(key: Text)

// This isn't `unicode.name_key`, which keeps the spacing between words and ignores other things.
pub fn Donor.new(name: Str) -> Donor {
  if name.is_blank() { return :anonymous }
  :named(unicode.fold_simple(unicode.words(name).join(" ")))
}
