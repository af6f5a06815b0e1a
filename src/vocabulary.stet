// The words that fall. Syllables are split by hyphens, and the strong ones are in capitals. A short
// word that could go either way is stored one way only, and the player sees which.
//
// A word that rhymes with a poem has to be listed under that rhyme, or it would be refused
// unfairly. Each word is also listed in usage.tests, by how it's used. Unless it's one strong
// syllable, it's in ear.tests too, by how it's said.
import ./grammar { Kind }
import ./words { Rhyme, Word }

// These fall in every poem.
pub const common: List<Word> = gather()

// Each of these falls only in a poem whose story word it is.
pub const reserved: List<Word> = Kind.all.flat_map(
  kind => reserved_for_stories(kind).words().map(syllables => Word(syllables, kind))
)

pub const all: List<Word> = common + reserved

fn gather() -> List<Word> {
  var found = List<Word>()
  for kind in Kind.all {
    for syllables in unrhymed(kind).words() { found.push(Word(syllables, kind)) }
    for rhyme in Rhyme.all {
      for syllables in rhymed(rhyme, kind).words() { found.push(Word(syllables, kind, rhyme)) }
    }
  }

  found
}

fn unrhymed(kind: Kind) -> Str {
  match kind {
    :opener => "till un-TIL"
    :joiner => "but"
    :adder => "and"
    :upshot => "so"
    :sequel => "then"
    :pronoun => ""  // Each poem brings its own.
    :indefinite => "a"
    :definite => "the"
    :adjective => """
      old big wee small poor wet PINK DAMP PLUMP BALD HUGE
      PUR-ple GRUM-py SOG-gy WOB-bly TI-ny HAIR-y STICK-y FLUF-fy SPOT-ted SLEEP-y
      ab-SURD po-LITE im-MENSE con-FUSED bi-ZARRE a-LARMED
      MAR-vel-ous EL-e-gant SLIP-per-y FU-ri-ous MU-si-cal PI-ti-ful
      e-NOR-mous gi-GAN-tic be-WIL-dered sus-PI-cious in-DIG-nant ma-JES-tic
      ri-DIC-u-lous mag-NIF-i-cent pre-POS-ter-ous in-FLAT-a-ble in-VIS-i-ble
      o-ver-COOKED im-po-LITE un-ex-PECT-ed ap-o-PLEC-tic un-be-LIEV-a-ble
      """
    :singular => """
      DUCK PIG FROG SOCK YAK WIG OWL NUN
      WAL-rus BUCK-et BISH-op TUR-nip PEN-guin TEA-pot BAD-ger TRUM-pet BON-net
      gi-RAFFE trom-BONE ga-ZELLE mus-TACHE
      EL-e-phant OC-to-pus BI-cy-cle PEL-i-can CROC-o-dile POR-cu-pine
      ba-NA-na um-BREL-la go-RIL-la fla-MIN-go pi-AN-o vol-CA-no
      rhi-NOC-er-os ac-COR-di-on ba-RO-me-ter li-BRAR-i-an
      vi-o-LIN clar-i-NET ar-ma-DIL-lo bal-le-RI-na hip-po-POT-a-mus
      """
    :plural => """
      SOCKS BEANS EELS TROU-sers PICK-les WHIS-kers EYE-brows BAG-pipes DUMP-lings SLIP-pers
      SAU-sag-es UN-der-pants BROC-co-li
      pa-JA-mas spa-GHET-ti ga-LOSH-es po-TA-toes con-FET-ti
      as-PAR-a-gus mac-a-RO-ni rav-i-O-li
      """
    :substance => """
      JAM SOUP CUS-tard CAB-bage PUD-ding GRA-vy MAR-ma-lade CHOC-o-late sa-LA-mi
      lem-on-ADE gor-gon-ZO-la tap-i-O-ca
      """
    :transitive => """
      met got took had found HUGGED BOUGHT LICKED SQUASHED
      TICK-led BOR-rowed BUT-tered FRIGHT-ened CUD-dled POL-ished FLAT-tened
      de-VOURED ad-MIRED an-NOYED em-BRACED
      PUL-ver-ized HYP-no-tized VIS-it-ed
      a-DOPT-ed in-VENT-ed in-SULT-ed dis-COV-ered bam-BOO-zled
      o-ver-TURNED ser-e-NAD-ed
      """
    :intransitive => """
      went fell DANCED SNORED BURPED SLEPT WALTZED
      GAL-loped GIG-gled WAD-dled TIP-toed YO-deled HIC-cuped SLITH-ered TUM-bled
      e-LOPED es-CAPED col-LAPSED
      ske-DAD-dled me-AN-dered ca-VORT-ed e-RUPT-ed
      a-POL-o-gized dis-ap-PEARED pir-ou-ET-ted
      """
    :flexible => """
      ate ran sang BOUNCED SNIFFED JUG-gled PAINT-ed NIB-bled KNIT-ted WHIS-tled ex-PLOD-ed sa-LUT-ed
      """
    :linking => "be-CAME"
    :half_linking => "turned felt"
    :seeming => "seemed"
    :half_seeming => "looked"
    :manner => """
      GLUM-ly PROUD-ly SOFT-ly WILD-ly
      MER-ri-ly GRACE-ful-ly NOIS-i-ly SHEEP-ish-ly SOL-emn-ly
      po-LITE-ly se-RENE-ly dis-CREET-ly tri-UM-phant-ly
      """
    :direction => "OFF HOME a-WAY a-BOUT a-ROUND out-SIDE BACK-ward SIDE-ways"
    :degree => "quite most RATH-er VER-y TER-ri-bly UT-ter-ly ex-TREME-ly re-MARK-a-bly"
    :preposition => """
      with in on for like from at IN-to UN-der O-ver be-HIND be-SIDE with-OUT un-der-NEATH
      """
    :partitive => "of"
  }
}

table rhymed(rhyme: Rhyme, kind: Kind) -> Str {
  :moon   | :singular     => """
    MOON SPOON PRUNE TUNE bal-LOON ba-BOON rac-COON bas-SOON la-GOON ty-PHOON
    mac-a-ROON af-ter-NOON
    """
  :moon   | :adjective    => "ma-ROON im-MUNE"

  :boat   | :singular     => "BOAT GOAT COAT MOAT STOAT NOTE THROAT OAT"
  :boat   | :adjective    => "re-MOTE"
  :boat   | :direction    => "a-FLOAT"
  :boat   | :flexible     => "WROTE"

  :sea    | :singular     => """
    SEA BEE FLEA KNEE TREE PEA KEY set-TEE
    goa-TEE mar-QUEE chim-pan-ZEE ref-er-EE
    """
  :sea    | :substance    => "TEA BRIE pu-REE"
  :sea    | :plural       => "GLEE de-BRIS"
  :sea    | :adjective    => "FREE"

  :hat    | :singular     => "HAT CAT BAT RAT MAT GNAT VAT cra-VAT"
  :hat    | :adjective    => "FLAT FAT"
  :hat    | :intransitive => "SAT SPAT"

  :bread  | :singular     => "BED SHED HEAD SLED"
  :bread  | :substance    => "BREAD THREAD"
  :bread  | :adjective    => "RED DEAD o-ver-FED un-der-FED"
  :bread  | :intransitive => "FLED SPED"
  :bread  | :direction    => "a-HEAD in-STEAD o-ver-HEAD"

  :zoo    | :singular     => """
    ZOO SHOE GNU SHREW ca-NOE ka-ZOO tat-TOO
    kan-ga-ROO cock-a-TOO HUL-la-ba-LOO DID-ger-i-DOO
    """
  :zoo    | :substance    => "STEW sham-POO fon-DUE"
  :zoo    | :plural       => "GLUE GOO bam-BOO"
  :zoo    | :adjective    => "BLUE NEW o-ver-DUE"
  :zoo    | :intransitive => "FLEW with-DREW"

  :train  | :singular     => "TRAIN DRAIN CRANE BRAIN CHAIN PLANE CANE re-FRAIN"
  :train  | :substance    => "GRAIN cham-PAGNE"
  :train  | :plural       => "RAIN dis-DAIN"
  :train  | :adjective    => "VAIN PLAIN in-SANE ur-BANE"

  :queen  | :singular     => """
    QUEEN BEAN ma-CHINE sar-DINE tu-REEN ra-VINE
    tram-po-LINE tam-bou-RINE sub-ma-RINE tan-ger-INE
    """
  :queen  | :substance    => "cui-SINE"
  :queen  | :plural       => "gas-o-LINE"
  :queen  | :adjective    => "GREEN CLEAN MEAN se-RENE"

  :peas   | :singular     => "SNEEZE BREEZE WHEEZE tra-PEZE"
  :peas   | :substance    => "CHEESE"
  :peas   | :plural       => """
    PEAS BEES FLEAS KNEES TREES KEYS
    SKIS set-TEES chim-pan-ZEES dun-ga-REES
    """

  :hair   | :singular     => "BEAR CHAIR PEAR HARE MARE e-CLAIR af-FAIR mil-lion-AIRE"
  :hair   | :substance    => "HAIR"
  :hair   | :plural       => "FLAIR de-SPAIR cam-em-BERT"
  :hair   | :adjective    => "BARE SQUARE deb-o-NAIR"

  :lake   | :singular     => "LAKE SNAKE RAKE DRAKE FLAKE mis-TAKE"
  :lake   | :substance    => "CAKE STEAK"
  :lake   | :adjective    => "FAKE o-PAQUE"

  :belly  | :singular     => "BEL-ly DEL-i TEL-ly WEL-ly"
  :belly  | :substance    => "JEL-ly"
  :belly  | :plural       => "ver-mi-CEL-li"
  :belly  | :adjective    => "SMEL-ly"

  :noodle | :singular     => "NOO-dle POO-dle DOO-dle ca-BOO-dle lab-ra-DOO-dle"
  :noodle | :substance    => "STRU-del"
  :noodle | :adjective    => "FEU-dal"

  _       | _             => ""
}

// None of these rhymes with a poem.
fn reserved_for_stories(kind: Kind) -> Str {
  match kind {
    :adjective => """
      HOARSE PAINED BUB-bly CHARM-ing CRUM-pled CRUST-y DAR-ing EA-ger INK-y KNOT-ted LU-nar MUD-dy
      RUST-y SEA-sick STRAND-ed SUN-burned TAN-gled THIRST-y TOOTH-less MAG-i-cal SEC-ond-hand
      SOR-row-ful TALK-a-tive THUN-der-ous al-LER-gic in-VEN-tive
      """
    :singular => """
      ARM BANG BROOM CHEEK CHEER CHOIR COUGH CROWD CROWN DIN GATE HYMN KNIGHT NIGHT PALM POOL SAIL
      SLOPE SMACK SPELL SPLASH SQUEAK SQUID THRONE TOWN WAND WEEK WITCH ART-ist BACK-flip BAK-er
      CAUL-dron COUNT-ess DEN-tist DIV-er DRAG-on DRAW-bridge EA-sel HANK-y HEL-met KEEP-er KIT-ten
      LA-dy LIFE-guard LLA-ma MAY-or PAD-dle PAL-ace PAR-rot PIL-low PI-rate RAB-bit STEE-ple VIC-ar
      WIZ-ard mi-RAGE
      """
    :plural => """
      BELLS CREAM CRUMBS DUCKS GEARS GUMS OWLS RENT SAND SPARKS STARS TEETH AR-mor BUB-bles CAR-rots
      CRAY-ons CRUM-pets DEN-tures FEATH-ers GOG-gles IC-ing TAD-poles VOT-ers SHOE-lac-es
      """
    :substance => "DOUGH SOAP TREAS-ure"
    :transitive => """
      SCORCHED TIED SWAT-ted KNEAD-ed TOAST-ed EMP-tied pur-SUED e-LECT-ed in-VIT-ed e-VICT-ed
      de-MOL-ished
      """
    :intransitive => """
      CLANKED TALKED SLIPPED LEAKED PRAYED PLUNGED SIZ-zled SKID-ded VAN-ished HUR-ried TRAV-eled
      CACK-led WRIG-gled com-PLAINED me-OWED
      """
    :flexible => """
      CROAKED PREACHED SIPPED FLOSSED CHARGED ROWED STOPPED PRAC-ticed TOOT-ed GAR-gled MUM-bled
      LEC-tured LATH-ered
      """
    else => ""
  }
}
