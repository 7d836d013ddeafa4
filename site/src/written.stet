// Shows what someone wrote, so that it can't reorder the words around it.
import notices { Notices }
import ../../share/direction { confined, isolated }

// For a title, a name or an address. A longer text goes in a paragraph of its own.
pub view Written(text: Str) { <bdi>{confined(text)}</bdi> }

// If someone else changes a field that's being edited, Stet's question quotes their text as it is.
// This draws the question wherever that would matter, and leaves other notices to Stet.
//
// It takes their text to be what's between the notice's first “ and its last ”. If a later Stet
// words the notice without those marks, this draws nothing, so Stet's own question shows with the
// text not isolated. direction.tests then fails, at the question about someone else's rewording.
pub view ChangedElsewhere(field: Str) {
  <Notices field={field}>
    view show(notice) {
      (opening, some(rest)) = notice.text.cut_text("“") else return
      closing = rest.split_text("”").list().last() else return
      quoted = rest.strip_suffix("”{closing}") else return
      if isolated(quoted) != quoted {
        <small class="field-error">
          "{opening}“" <Written text={quoted}/> "”{closing} " <notices.Buttons notice={notice}/>
        </small>
      }
    }
  </Notices>
}
