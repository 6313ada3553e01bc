// The words of the survey. Households are asked in Urdu, and always in the same words, so that a
// difference in the answers comes from who asked and not from how. The Urdu is in Roman letters,
// which every phone can show.
import ../../share/survey { Answer, Asker, Need, Question }

pub data Phrase { english: Text, urdu: Text }

fn Phrase.new(english: Str, urdu: Str) -> Phrase { Phrase { english, urdu } }

pub table question(asked: Question) -> Phrase {
  :enough => Phrase("Were the supplies enough?", "Kya imdadi samaan kaafi tha?")
  :fair   => Phrase("Were they shared fairly?", "Kya imdad insaaf se taqseem hui?")
}

pub table topic(asked: Question) -> Str {
  :enough => "Enough"
  :fair   => "Fair"
}

pub const needs_question = Phrase("What do you still need?", "Aap ko ab bhi kya chahiye?")

pub table answer(given: Answer) -> Phrase {
  :yes    => Phrase("Yes", "Haan")
  :partly => Phrase("Partly", "Kuch had tak")
  :no     => Phrase("No", "Nahin")
}

pub table need(named: Need) -> Phrase {
  :food     => Phrase("Food", "Khuraak")
  :water    => Phrase("Clean water", "Saaf paani")
  :shelter  => Phrase("Shelter", "Khaima")
  :medicine => Phrase("Medicine", "Dawaiyan")
  :hygiene  => Phrase("Hygiene kits", "Safai ka samaan")
  :bedding  => Phrase("Bedding", "Bistar")
  :fodder   => Phrase("Fodder", "Chaara")
  :cash     => Phrase("Cash", "Naqad raqam")
}

pub table asker(kind: Asker) -> Str {
  :distributor => "Distributor"
  :independent => "Independent"
}
