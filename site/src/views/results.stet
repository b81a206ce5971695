// The shortlist for one vacancy.
import avatar { Avatar }
import icons { Icon }
import ../rules/berth { Berth }
import ../rules/calendar { RecordedDay }
import ../rules/judging { as_judged, can_book }
import ../rules/seafarer { Seafarer }
import ../rules/shortlist { Candidate, shortlist }
import ../rules/vacancy { Vacancy }
import ../state/directory
import ../state/heading
import ./berth_buttons { BookButton }
import ./copy_button { CopyButton }
import ./file_link { FileLink }
import ./outlook_chart { OutlookChart }
import ./voyage_chart { VoyageChart, VoyageLegend }
import ./wording

// `berth` is the one that was opened, which the request may since have left.
pub view Results(vacancy: Vacancy, berth: Berth?, children: view(), on.move: RecordedDay) {
  live own: Berth? = if berth is some(it) and it.vacancy.is_same_as(vacancy) { it } else { none }

  live found =
    shortlist(directory.crew.map(it => as_judged(it, vacancy, berth)), vacancy, directory.today)

  <div class="results">
    <header>
      <h1 id={heading.id} tabindex="-1">{wording.title(vacancy)}</h1>
      <CopyButton shortlist={@found} vacancy={vacancy}/>
    </header>
    <KeyDates vacancy={vacancy}/>
    children()
    <OutlookChart vacancy={vacancy} berth={berth} on.move={on.move(value)}/>
    <VoyageLegend/>
    <Group
      id="ready"
      title="Ready to join"
      about="Free on the joining date, with papers that last."
      empty="Nobody is ready as things stand."
      candidates={@found.ready}
      vacancy={vacancy}
      berth={@own}
    />
    <Group
      id="after-renewal"
      title="Ready after a renewal"
      about="Free on the joining date, but a document runs out too soon."
      empty="Nobody is waiting on just a renewal."
      candidates={@found.after_renewal}
      vacancy={vacancy}
      berth={@own}
    />
    <Group
      id="away"
      title="Aboard, on leave or booked"
      about="Qualified, but not free for this contract."
      empty="Nobody who qualifies is away."
      candidates={@found.away}
      vacancy={vacancy}
      berth={@own}
    />
    if not @found.unqualified.is_empty() {
      <RuledOut seafarers={@found.unqualified} vacancy={vacancy} berth={@own}/>
    }
  </div>
}

view KeyDates(vacancy: Vacancy) {
  <dl class="key-dates">
    <div><dt>"Joins"</dt><dd>{wording.date(vacancy.joining)}</dd></div>
    <div>
      <dt>"Contract ends"</dt><dd>{wording.date(vacancy.contract_end(vacancy.joining))}</dd>
    </div>
    <div>
      <dt>"Papers must last through"</dt>
      <dd>{wording.date(vacancy.margin_end(vacancy.joining))}</dd>
    </div>
  </dl>
}

view Group(
  id: HtmlName,
  title: Str,
  about: Str,
  empty: Str,
  candidates: [Candidate],
  vacancy: Vacancy,
  berth: Berth?,
) {
  <section id={id} class="group">
    <header>
      <h2>"{title} " <span class="count">"{candidates.size}"</span></h2>
      <p>{about}</p>
    </header>
    if candidates.is_empty() {
      <p class="nobody">{empty}</p>
    } else {
      <ol>
        for candidate in candidates key candidate.seafarer.id {
          <CandidateRow candidate={candidate} vacancy={vacancy} berth={berth}/>
        }
      </ol>
    }
  </section>
}

view CandidateRow(candidate: Candidate, vacancy: Vacancy, berth: Berth?) {
  live is_late = candidate.earliest > vacancy.joining

  <li class="candidate">
    <div class="who">
      <Avatar name={candidate.seafarer.name} aria-hidden="true"/>
      <div>
        <h3><FileLink id={candidate.seafarer.id} name={candidate.seafarer.name}/></h3>
        <dl class="tallies">
          for tally in candidate.tallies {
            <div><dt>{tally.measure.label}</dt><dd>{wording.sea_time(tally.served)}</dd></div>
          }
        </dl>
      </div>
    </div>
    <div class="story">
      <VoyageChart candidate={candidate} vacancy={vacancy}/>
      for sentence in wording.story(candidate, vacancy, directory.today, :officer) {
        <p>{sentence}</p>
      }
    </div>
    <div class="earliest">
      <small>"Earliest"</small>
      <strong>
        if candidate.earliest == directory.today {
          "Today"
        } else {
          {wording.near_date(candidate.earliest, directory.today)}
        }
      </strong>
      <span class="badge" class.danger={@is_late} class.success={not @is_late}>
        {wording.slack(candidate.earliest, vacancy.joining)}
      </span>
      if berth is some(own) { <Pick seafarer={candidate.seafarer} berth={own}/> }
    </div>
  </li>
}

// On a berth's own shortlist, marks the person who has it, or offers it to one who could.
view Pick(seafarer: Seafarer, berth: Berth) {
  if berth.seafarer_id == seafarer.id {
    <b class="pick booked"><Icon name={icons.bookmark_check}/>"Booked"</b>
  } else if berth.seafarer_id is none and can_book(seafarer, berth.vacancy, directory.today) {
    <div class="pick"><BookButton berth={berth} seafarer={seafarer}/></div>
  }
}

view RuledOut(seafarers: [Seafarer], vacancy: Vacancy, berth: Berth?) {
  <details id="ruled-out">
    <summary>
      "Ruled out on experience or documents " <span class="count">"{seafarers.size}"</span>
    </summary>
    <ul>
      for seafarer in seafarers {
        <li>
          <FileLink id={seafarer.id} name={seafarer.name}/>
          <span>{wording.shortfalls(seafarer, vacancy, directory.today).join(" · ")}</span>
          if berth is some(own) { <Pick seafarer={seafarer} berth={own}/> }
        </li>
      }
    </ul>
  </details>
}
