// What the kitchen itself accepts at an event.
import ./makers { Reading }
import ./papers { Certificate, Papers, Status }
import ./rules

// Food of this status is accepted from any of these agencies, if it meets all of these standards.
pub data Allowance { status: Status, agencies: List<Text>, standards: List<Text> }

// Whatever no allowance accepts is refused.
pub data Policy { name: Text, allowances: List<Allowance> }

// An agency may be objected to for one status, or whatever the status.
pub type Objection = status(Status) | agency(Status?) | standard(Text)

// If the status isn't stated, this says whether the rest would be accepted for some status.
pub fn Policy.accepts(self, status: Status?, agency: Str, standards: [Text]) -> Bool {
  @allowances.any(allowance => {
    allowance.is_for(status)
      and allowance.agencies.has(agency)
      and allowance.standards.all(needed => standards.has(needed))
  })
}

// Says why `accepts` is false, by the allowance that comes closest.
pub fn Policy.objection(self, status: Status?, agency: Str, standards: [Text]) -> Objection {
  for allowance in @allowances {
    if not allowance.is_for(status) or not allowance.agencies.has(agency) { continue }
    lacking = allowance.standards.first_where(needed => not standards.has(needed)) else continue
    return :standard(lacking)
  }

  if status is some(stated) and not @allowances.any(allowance => allowance.status == stated) {
    :status(stated)
  } else {
    :agency(status)
  }
}

// The meat or dairy certificates that it doesn't accept, and that could cover a code that has these
// readings.
pub fn Policy.conflicts(self, papers: Papers, readings: [Reading]) -> List<Frozen<Certificate>> {
  claim every certificate: Frozen<Certificate> {
    result.has(certificate)
      == (papers.certificates.has(certificate) and rules.is_conflict(certificate, self, readings))
  }

  papers.certificates.filter(certificate => {
    certificate.status is some(:meat | :dairy)
      and not @accepts(certificate.status, certificate.agency, certificate.standards)
      and certificate.could_cover(readings)
  })
}

fn Allowance.is_for(self, status: Status?) -> Bool { status is none or status == @status }
