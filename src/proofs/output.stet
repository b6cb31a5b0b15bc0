// Lemmas about the output's format.
part of output

// A verdict is exactly one line, so line N of the output is verdict N.
pub proof fn one_line_each(verdicts: [Verdict]) {
  decreases verdicts.size
  claim text_for(verdicts).parts('\n') == verdicts.map(verdict => label_for(verdict)) + [[]]

  if verdicts.size > 0 {
    one_line_each(verdicts[1..])
    a_verdict_reads_back(verdicts[0])
    prove verdicts == [verdicts[0]] + verdicts[1..]
  }
}
