// What guests and stories are called. Each list's length is a different prime, so stepping through
// two of them together goes a long way before any pair comes up again.
import ../rules/ids { NameId }

const titles: List<Text> = [
  "Lady", "Colonel", "Dr.", "Madame", "Captain", "Aunt", "Professor", "Count", "Miss", "Judge",
  "Baroness", "Mr.", "Admiral", "Cousin", "Señora", "Uncle", "Dame",
]

const surnames: List<Text> = [
  "Ashby", "Okafor", "Vasquez", "Pimm", "Lindqvist", "Tanaka", "Bellweather", "Rao", "Quill",
  "Moreau", "Adeyemi", "Fairfax", "Novak", "Thistle", "Haddad", "Crumb", "Orsini", "Zhao", "Larkin",
  "Petrova", "Gallow", "Mbeki", "Winslow", "Duarte", "Finch", "Kaplan", "Marchetti", "Singh",
  "Vane", "O'Hara", "Blythe",
]

const subjects: List<Text> = [
  "The bishop", "The duchess", "The cook", "The tenor", "The spy", "The twins", "The heiress",
  "The dentist", "The mayor", "The widow", "The pilot",
]

const troubles: List<Text> = [
  "the goose", "the lost will", "the balloon", "the wrong train", "the false beard", "the soufflé",
  "the duel", "the parrot", "the pearls", "the ghost", "the tuba", "the love letter", "the bear",
]

pub fn of_guest(name: NameId) -> Text {
  "{titles[name % titles.size]} {surnames[name % surnames.size]}"
}

pub fn of_story(number: Size) -> Text {
  "{subjects[number % subjects.size]} and {troubles[number % troubles.size]}"
}
