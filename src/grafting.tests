import ./samples { Sample, SampleFile }
import ./walk { Scope }

test "the check refuses a graft whose totals aren't its folder's" {
  sample = Sample.new([SampleFile { size: 6, folders: ["/a/x/"] }])
  survey = Survey.new(walk.walk(sample, threads: 1, scope: Scope.new("/", 0)))
  size = each(6, 7)
  inside = Survey.new(walk.walk(Sample.new([SampleFile { size, folders: ["/x/"] }]), threads: 1))
  expect Graft { at: 1, inside }.agrees_with(survey) == (size == 6)
}
