// The languages that a new directory starts with, so that most don't have to be typed in.
import ../rules/directory { Directory }
import ../rules/languages { Language }

const spoken: List<(Text, Text)> = [
  ("Amharic", "አማርኛ"), ("Arabic", "العربية"), ("Bengali", "বাংলা"), ("Cantonese", "廣東話"),
  ("Chittagonian", ""), ("Dari", "دری"), ("English", ""), ("Farsi", "فارسی"),
  ("French", "Français"), ("Greek", "Ελληνικά"), ("Gujarati", "ગુજરાતી"), ("Hindi", "हिन्दी"),
  ("Hungarian", "Magyar"), ("Ilocano", "Ilokano"), ("Italian", "Italiano"), ("Korean", "한국어"),
  ("Mandarin", "普通话"), ("Ojibwe", "Anishinaabemowin"), ("Oromo", "Afaan Oromoo"),
  ("Pashto", "پښتو"), ("Polish", "Polski"), ("Portuguese", "Português"), ("Punjabi", "ਪੰਜਾਬੀ"),
  ("Rohingya", "Ruáingga"), ("Russian", "Русский"), ("Somali", "Soomaali"), ("Spanish", "Español"),
  ("Swahili", "Kiswahili"), ("Tagalog", ""), ("Tamil", "தமிழ்"), ("Tibetan", "བོད་སྐད་"),
  ("Tigrinya", "ትግርኛ"), ("Turkish", "Türkçe"), ("Ukrainian", "Українська"), ("Urdu", "اردو"),
  ("Vietnamese", "Tiếng Việt"), ("Yoruba", "Yorùbá"),
]

const signed: List<(Text, Text)> = [
  ("ASL", "American Sign Language"),
  ("LSQ", "Langue des signes québécoise"),
]

// It has no helpers, and no language stands in for another until the supervisor says so.
pub fn new_directory() -> Directory {
  var listed = Directory()
  for (name, own_name) in spoken { listed.add_language(Language { name, own_name }) }
  for (name, own_name) in signed {
    listed.add_language(Language { name, own_name, is_signed: true })
  }

  listed
}
