// The words that say nothing about which story a speech tells. They're in lower case, without
// accents or apostrophes.

const english = """
  a about after again ago all almost already also always am an and another any anyone anything are
  around as at away back be became because become becoming been before being both but by came can
  cannot cant come could couldnt did didnt do does doesnt doing done dont down each even ever every
  everybody everyone everything first for from get gets getting give given go goes going gone got
  had has have having he her here hers herself him his how i id if ill im in into is isnt it its ive
  just keep knew know known last let lets like little long look lot made make makes making many
  matter may me more most much must my myself near need never new next no not nothing now of off oh
  on once one only or other our out over own really right said say see seen shall she shes should
  since so some someone something still such take tell than that thats the their them then there
  theres these they thing things think this those though through time times to together too truly
  two under until up us very want was wasnt way we well went were weve what whatever when whenever
  where wherever which while who whole why will with without wont would yes yet you youd youll your
  youre yours yourself youve
  """

const filipino = """
  aba alam ang at ay bakit basta bawat bilang dahil dati daw di diba dun e eh gusto ha habang
  hanggang hindi huwag ikaw kahit kapag kasama kay kaysa kina kung lagi lahat lalo lamang lang
  maging mas may mayroon meron mga naging nang nasa ng ngayon ngayong ngunit ni nina o oho oo opo
  pag palagi para pero raw sa sapagkat si sina sobra sobrang subalit talaga tapos tila tulad tuloy
  uli ulit upang wag wala walang
  """

// Pronouns, particles and times of day, which are also common with a linker, as in "inyong".
const linkable = """
  ako ko akin ika ka mo iyo siya sya niya nya kaniya kanya kita kami namin amin tayo natin atin
  kayo ninyo niyo nyo inyo sila nila kanila sakin sayo sakanya samin satin sainyo sakanila sarili
  ito nito dito rito heto eto narito nandito andito ganito iyan yan niyan nyan diyan dyan riyan
  hayan ayan nariyan nandiyan nandyan andiyan andyan ganiyan ganyan iyon yon yun yaon niyon noon nun
  doon roon hayun ayun naroon nandoon nandun andoon andun ganoon ganon ganun
  sino nino kanino ano alin ilan saan nasaan kailan kelan paano gaano sinuman sinoman ninuman
  kaninuman anuman anoman alinman saanman kailanman iba isa kapwa mismo
  ba din rin ho po kasi kaya man muna na naman nawa nga pa pala sana yata ata
  umaga tanghali hapon gabi hatinggabi
  """

// What's said at every debut.
const greetings = """
  18 18th achieve adult afternoon ahead amazing baby beautiful best big birthday bless blessed
  blessing blessings bright candle candles caring celebrant celebrate chapter cheers child
  congratulations continue dance daughter day days dear dearest debut debutante deserve dream dreams
  eighteen eighteenth enjoy evening family fine follow forever forget friend friends future
  gentlemen gift girl glad god good grateful great grow growing grown guide happiness happy health
  heart hello hi high honor hope inside journey joy kind ladies lady life light lord love loved
  loving luck lucky moment morning night old parents person pray princess proud remember rose roses
  school smart smile special stay strong success support sweet thank thankful thanks today tonight
  treasure treasures true turn turning welcome wish wishes wishing woman wonderful world year years
  yesterday young
  anak apo araw ate buhay dalaga diyos gandang ingat kaarawan kaibigan kuya lola lolo mabait mabuti
  madaling maganda magandang magulang mahal maligayang mama maraming masaya matupad nanay ninang
  ninong pagpalain pamilya pangarap panginoon papa puso salamat tandaan tatay tita tito
  bata kid maliit naaalala naalala small
  """

// These are common only before a hyphen, since "nag" or "tag" alone may tell a story.
const prefix_list = """
  de ina ini ipa ipag ipina ipinag kaka ma mag magka magkasing magpa magsi mai maipa maka makaka
  makakapag makapag maki makikipag makipag mala mapa mapag nag nagka nagpa nagsi nai naipa naka
  nakaka nakakapag nakapag naki nakikipag nakipag napa napag napaka pagka pagpa paki pakikipag pam
  pan pina pinag pinaka sing tag taga tig
  """

// Common Filipino words that are taken for English after a common English one, as in "your ring".
const lookalikes = word_set("bang ding hong nina nino nun raw ring satin")

// Eighteen is one of `tens` and then one of `eights`, which may be written as one word or two.
const ordinal_prefixes = ["", "ika", "pan", "pang"]
const tens = with_ordinals("labing labin disi dise desi diyesi dyesi dieci")
const eights = word_set("walo walong otso otsong ocho")

const english_words = word_set(english)
const prefixes = word_set(prefix_list)
const common_words = all_words()

// `previous` is the word before it in its sentence, or "" if there's none.
pub fn is_common(word: Str, previous: Str) -> Bool {
  if common_words.has(word) {
    not (lookalikes.has(word) and english_words.has(previous))
  } else {
    eights.has(word) and tens.has(previous)
  }
}

pub fn is_prefix(word: Str) -> Bool { prefixes.has(word) }

fn all_words() -> Set<Text> {
  var words = with_ordinals("18").union(tens)
  for list in [english, filipino, linkable, greetings] { words.add_all(word_set(list)) }
  for word in linkable.words() { words.add("{word.trim_suffix("n")}ng") }
  for ten in tens {
    for eight in eights { words.add(ten + eight) }
  }

  words
}

fn word_set(list: Str) -> Set<Text> { Set.of(list.words().map(word => Text(word))) }

fn with_ordinals(numbers: Str) -> Set<Text> {
  Set.of(ordinal_prefixes.flat_map(prefix => numbers.words().map(number => "{prefix}{number}")))
}
