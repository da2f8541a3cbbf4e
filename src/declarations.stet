// Decides whether a donor's declarations cover a gift.
import json { Json }
import time { Date }
import ./donors { Donor, donor_of, is_blank_name }

// Who signed a form. A blank name would match every gift that has no donor.
pub type Signer = Text where not is_blank_name(it), "can't be blank"

// A donor's signed statement that they pay tax. It's backdated if `covers_from` is before `signed`.
// Both ends are included, and with no `covers_to` it runs until it's canceled.
pub data Declaration { donor: Signer, signed: Date, covers_from: Date, covers_to: Date? }
  where @covers_from <= (@covers_to else @covers_from), "covers_to can't be before covers_from"

// A donor's notice that gifts from `applies_from` onward aren't to be claimed. It ends all that
// they had signed by the day it was received, so that an older form can't keep their gifts covered.
pub data Cancellation { donor: Signer, received: Date, applies_from: Date }

pub Declaration is Json
pub Cancellation is Json

pub type Cover = covered | canceled | undeclared

// Whether the donor has, by `today`, signed a declaration for `date` that they haven't canceled.
pub spec fn is_covered(
  declarations: [Declaration],
  cancellations: [Cancellation],
  donor: Donor,
  date: Date,
  today: Date,
) -> Bool {
  any form in declarations {
    donor_of(form.donor) == donor
      and form.signed <= today
      and form.covers_from <= date
      and (if form.covers_to is some(last) { date <= last })
      and every notice in cancellations {
        donor_of(notice.donor) != donor
          or notice.received < form.signed
          or date < notice.applies_from
      }
  }
}

pub proof fn no_form_is_anonymous(declarations: [Declaration]) {
  claim every form in declarations { donor_of(form.donor) is not :anonymous }
}

// Everyone's declarations and cancellations, by donor.
pub type Register {
  declarations: Map<Donor, List<Declaration>>,
  cancellations: Map<Donor, List<Cancellation>>,
}

pub spec fn Register.holds(
  self,
  declarations: [Declaration],
  cancellations: [Cancellation],
) -> Bool {
  every donor: Donor {
    (@declarations.get(donor) else []) == declarations.filter(form => donor_of(form.donor) == donor)
      and (@cancellations.get(donor) else [])
        == cancellations.filter(notice => donor_of(notice.donor) == donor)
  }
}

pub fn Register.new(declarations: [Declaration], cancellations: [Cancellation]) -> Register {
  claim result.holds(declarations, cancellations)

  Register {
    declarations: declarations.group_by(form => Donor(form.donor)),
    cancellations: cancellations.group_by(notice => Donor(notice.donor)),
  }
}

pub fn Register.cover(self, donor: Donor, date: Date, today: Date) -> Cover {
  claim every declarations: List<Declaration>, cancellations: List<Cancellation> {
    if @holds(declarations, cancellations) {
      (result is :covered) == is_covered(declarations, cancellations, donor, date, today)
    }
  }

  // A gift is only called canceled if it would be covered without the cancellations.
  claim every declarations: List<Declaration>, cancellations: List<Cancellation> {
    if @holds(declarations, cancellations) {
      (result is not :undeclared) == is_covered(declarations, [], donor, date, today)
    }
  }

  forms = @declarations.get(donor) else return :undeclared

  // A notice that ends the newest declaration ends the older ones too.
  signed = newest_signature(forms, date, today) else return :undeclared
  notices = @cancellations.get(donor) else return :covered
  if notices.any(notice => notice.ends(signed, date)) { :canceled } else { :covered }
}

fn newest_signature(forms: [Declaration], date: Date, today: Date) -> Date? {
  forms
    .filter(form => form.signed <= today and form.spans(date))
    .max_by(form => form.signed)?.signed
}

fn Declaration.spans(self, date: Date) -> Bool { @covers_from <= date <= (@covers_to else date) }

fn Cancellation.ends(self, signed: Date, date: Date) -> Bool {
  signed <= @received and @applies_from <= date
}
