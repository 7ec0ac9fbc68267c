// What has been shown of the two genes, for the packet or the kernel of this name.
import ../gardener
import ../reader
import ../rules/findings { Gene }
import ../rules/names { GivenName }
import ../words/reasons

pub view Findings(name: GivenName, gives_reasons: Bool = false) {
  <dl class="findings" class.with-reasons={gives_reasons}>
    for gene in Gene.all {
      step = findings.about(reader.findings, findings.subject_named(name), gene)
      <div>
        <dt>{gene.title}</dt>
        <dd
          class="verdict"
          class.carries={step?.shows.is_carried == true}
          class.unknown={step is none}
        >
          {reasons.verdict(step)}
        </dd>
        if gives_reasons and step is some(shown) {
          <dd class="reason">{reasons.explain(shown, gardener.nicknames)}</dd>
        }
      </div>
    }
  </dl>
}
