import ./helpers { spots, today }
import ./samples { Sample }

expect not Letter(each(Sample.valley, Sample.island).form(today)).is_draft()

test "a blank letter lists what it needs" {
  expect spots(Sample.blank.form(today)) == [
    :line(:held, 0), :field(:holder_name), :field(:holder_asn), :field(:carrier_name),
    :field(:carrier_asn), :field(:signer),
  ]
}
