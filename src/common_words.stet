// Lists of the words that say nothing about which story a speech tells. They're in lower case,
// without accents or apostrophes. telling_words.stet has the rule that uses them.

const english = """
  a about after again ago all almost already also always am an and another any anyone anything are
  around as at away back be became because become becoming been before being both but by came can
  cannot cant come could couldnt did didnt do does doesnt doing done dont down each even ever every
  everybody everyone everything first for from get gets getting give given go goes going gone got
  had has have having he her here hers herself him his how i id if ill im in into is isnt it its ive
  just keep knew know known last let lets like little long look lot made make makes making many
  matter may me more most much must my myself near need never new next no not nothing now of off oh
  on once one only or other our out over own really right said say see seen shall she shes should
  since so some someone something still such take tell than that thats the their them then there
  theres these they thing things think this those though through time times to together too truly
  two under until up us very want was wasnt way we well went were weve what whatever when whenever
  where wherever which while who whole why will with without wont would yes yet you youd youll your
  youre yours yourself youve
  """

const filipino = """
  aba alam ang at ay bakit basta bawat bilang dahil dati daw di diba dun e eh gusto ha habang
  hanggang hindi huwag ikaw kahit kapag kasama kay kaysa kina kung lagi lahat lalo lamang lang
  maging mas may mayroon meron mga naging nang nasa ng ngayon ngayong ngunit ni nina o oho oo opo
  pag palagi para pero raw sa sapagkat si sina sobra sobrang subalit talaga tapos tila tulad tuloy
  uli ulit upang wag wala walang
  """

const filipino_pronouns_and_particles = """
  ako ko akin ika ka mo iyo siya sya niya nya kaniya kanya kita kami namin amin tayo natin atin
  kayo ninyo niyo nyo inyo sila nila kanila sakin sayo sakanya samin satin sainyo sakanila sarili
  ito nito dito rito heto eto narito nandito andito ganito iyan yan niyan nyan diyan dyan riyan
  hayan ayan nariyan nandiyan nandyan andiyan andyan ganiyan ganyan iyon yon yun yaon niyon noon nun
  doon roon hayun ayun naroon nandoon nandun andoon andun ganoon ganon ganun
  sino nino kanino ano alin ilan saan nasaan kailan kelan paano gaano sinuman sinoman ninuman
  kaninuman anuman anoman alinman saanman kailanman iba isa kapwa mismo
  ba din rin ho po kasi kaya man muna na naman nawa nga pa pala sana yata ata
  """

const english_days_and_times = "afternoon day days evening morning night today tonight yesterday"
const filipino_days_and_times = "araw gabi hapon hatinggabi madaling tanghali umaga"

// The next four lists have what's said at every debut, in English and then in Filipino.
const greetings_and_wishes = """
  achieve ahead amazing beautiful best bless blessed blessing blessings bright caring cheers
  congratulations continue dear dearest deserve dream dreams enjoy fine follow forever future glad
  god good grateful great guide happiness happy health heart hello hi high honor hope inside journey
  joy kind life light lord love loved loving luck lucky pray proud smart smile special stay strong
  success support sweet thank thankful thanks true welcome wish wishes wishing wonderful world
  buhay diyos gandang ingat mabait mabuti maganda magandang mahal maligayang maraming masaya matupad
  pagpalain pangarap panginoon puso salamat
  """

const the_party = """
  18 18th birthday candle candles celebrant celebrate dance debut debutante eighteen eighteenth gift
  rose roses treasure treasures
  kaarawan
  """

const family_and_friends = """
  adult baby child daughter family friend friends gentlemen girl kid ladies lady parents person
  princess woman
  anak apo ate bata dalaga kaibigan kuya lola lolo magulang mama nanay ninang ninong pamilya papa
  tatay tita tito
  """

const growing_up = """
  big chapter forget grow growing grown moment old remember school small turn turning year years
  young
  maliit naaalala naalala tandaan
  """

// These are common only before a hyphen, since "nag" or "tag" alone may tell a story.
const prefix_list = """
  de ina ini ipa ipag ipina ipinag kaka ma mag magka magkasing magpa magsi mai maipa maka makaka
  makakapag makapag maki makikipag makipag mala mapa mapag nag nagka nagpa nagsi nai naipa naka
  nakaka nakakapag nakapag naki nakikipag nakipag napa napag napaka pagka pagpa paki pakikipag pam
  pan pina pinag pinaka sing tag taga tig
  """

// Common Filipino words that are taken for English after a common English one, as in "your ring".
pub const lookalikes = word_set("bang ding hong nina nino nun raw ring satin")

// Eighteen is one of `tens` and then one of `eights`, which may be written as one word or two.
const ordinal_prefixes = ["", "ika", "pan", "pang"]
pub const tens = with_ordinals("labing labin disi dise desi diyesi dyesi dieci")
pub const eights = word_set("walo walong otso otsong ocho")

pub const english_words = word_set(english)
pub const prefixes = word_set(prefix_list)
pub const listed = all_words()

fn all_words() -> Set<Text> {
  var words = with_ordinals("18").union(tens)
  for list in [
    english,
    filipino,
    english_days_and_times,
    greetings_and_wishes,
    the_party,
    family_and_friends,
    growing_up,
  ] {
    words.add_all(word_set(list))
  }

  for list in [filipino_pronouns_and_particles, filipino_days_and_times] {
    words.add_all(with_linkers(list))
  }

  for ten in tens {
    for eight in eights { words.add(ten + eight) }
  }

  words
}

// Each word, and its form with the linker that follows a vowel or an n, as in "inyong".
fn with_linkers(list: Str) -> Set<Text> {
  var words = word_set(list)
  for word in list.words() {
    if ["a", "e", "i", "o", "u", "n"].any(letter => word.ends_with(letter)) {
      words.add("{word.trim_suffix("n")}ng")
    }
  }

  words
}

fn word_set(list: Str) -> Set<Text> { Set.of(list.words().map(word => Text(word))) }

fn with_ordinals(numbers: Str) -> Set<Text> {
  Set.of(ordinal_prefixes.flat_map(prefix => numbers.words().map(number => "{prefix}{number}")))
}
