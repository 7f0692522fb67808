// The words that say nothing about which story a speech tells. They're in lower case, without
// accents or apostrophes.

const english = """
  a about after again ago all almost already also always am an and another any anyone anything are
  around as at away back be became because become becoming been before being both but by came can
  cannot cant come could couldnt did didnt do does doesnt doing done dont down each even ever every
  everybody everyone everything first for from get gets getting give given go goes going gone got
  had has have having he her here hers herself him his how i id if ill im in into is isnt it its ive
  just keep knew know known last let lets like little long look lot made make makes making many
  matter may me more most much must my myself near need never new next no not nothing now of off oh
  on once one only or other our out over own really right said say see seen shall she shes should
  since so some someone something still such take tell than that thats the their them then there
  theres these they thing things think this those though through time times to together too truly
  two under until up us very want was wasnt way we well went were weve what whatever when whenever
  where wherever which while who whole why will with without wont would yes yet you youd youll your
  youre yours yourself youve
  """

const filipino = """
  akin aking ako akong alam amin aming ang ano anong at atin ating ay ayan ba bakit basta bawat
  bilang dahil dati daw di din dito doon eh gusto ha habang hanggang hindi huwag ikaw isa isang ito
  itong iyan iyo iyon iyong ka kahit kami kaming kang kanya kanyang kapag kasama kasi kay kaya kayo
  kita kitang ko kong kung lagi lahat lalo lamang lang maging man mas may meron mga mo mong muna na
  naging naman namin naming nandito nang narito nasa natin nating ng nga ngayon ngayong ni nila nito
  niya niyo noon noong nung o oo opo pa paano pag pala palagi pang para pero po pong rin sa sana
  sayo si sila siya sobra sobrang talaga tapos tayo tayong tulad wag wala walang yan yon yun yung
  """

// What's said at every debut.
const greetings = """
  18 18th achieve adult ahead amazing baby beautiful best big birthday bless blessed blessing
  blessings bright candle candles caring celebrant celebrate chapter cheers child congratulations
  continue dance daughter day days dear dearest debut debutante deserve dream dreams eighteen
  eighteenth enjoy evening family fine follow forever forget friend friends future gentlemen gift
  girl glad god good grateful great grow growing grown guide happiness happy health heart hello hi
  high honor hope inside journey joy kind ladies lady life light lord love loved loving luck lucky
  moment night old parents person pray princess proud remember rose roses school smart smile special
  stay strong success support sweet thank thankful thanks today tonight treasure treasures true turn
  turning welcome wish wishes wishing woman wonderful world year years yesterday young
  anak apo araw ate buhay dalaga diyos gabi gabing ingat kaarawan kaibigan kuya lola lolo mabait
  mabuti maganda magandang magulang mahal maligayang mama maraming masaya matupad nanay ninang
  ninong pagpalain pamilya panginoon pangarap papa puso salamat tandaan tatay tita tito
  bata kid maliit naaalala naalala small
  """

pub const common_words: Set<Text> = all_words()

fn all_words() -> Set<Text> {
  var words = Set<Text>()
  for list in [english, filipino, greetings] {
    for word in list.words() { words.add(word) }
  }

  words
}
