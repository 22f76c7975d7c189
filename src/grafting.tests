import ./samples { Sample, SampleFile, walked_survey }
import ./walk { Scope }

test "the check refuses a graft whose totals aren't its folder's" {
  sample = Sample.new([SampleFile { size: 6, folders: ["/a/x/"] }])
  survey = walked_survey(sample, Scope.new("/", 0))
  size = each(6, 7)
  inside = walked_survey(Sample.new([SampleFile { size, folders: ["/x/"] }]))
  expect Graft { at: 1, inside }.agrees_with(survey) == (size == 6)
}
