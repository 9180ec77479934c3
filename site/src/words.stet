// Phrases that several screens use.
import locale
import time { Date }

pub fn points(count: Int) -> Text { count.with_noun("point", "points") }

pub fn week_title(monday: Date) -> Text { "Week of {locale.date(monday, :long)}" }
