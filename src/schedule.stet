// Says when samples have to be crushed.
import time
import ./name { Name }
import ./project { Project }
import ./records { Age }

pub data DueSample { date: time.Date, sample: Name, pour: Name, age: Age }

// Returns the samples that are overdue, or due in the next `days_ahead` days, earliest first.
pub fn due_samples(project: Project, today: time.Date, days_ahead: Int) -> List<DueSample> {
  var due = List<DueSample>()
  for name, pour in project.pours {
    for age in Age.all {
      date = pour.test_date(age)
      if time.days_between(today, date) > days_ahead { continue }
      for sample in pour.samples(age) {
        if project.is_awaited(sample) { due.push(DueSample { date, sample, pour: name, age }) }
      }
    }
  }

  due.sorted_by(each => each.date)
}
