@title A Midsummer Night's Dream, abridged
@pace 140
@actor Ada
@actor Bram
@actor Cleo
@actor Dev
@actor Esme
@actor Finn
@actor Gita
@change * > *: 0:15
@change * > OBERON: 0:40
@change * > TITANIA: 0:45
@change OBERON > THESEUS: 0:50
@change TITANIA > HIPPOLYTA: 0:50
@change BOTTOM > ASS: 0:10
@change ASS > BOTTOM: 0:10
@change * > WALL: 0:25
@change * > THISBE: 0:25
@change * > LION: 0:30
@pin THESEUS: Bram
@pin OBERON: Bram

# 1.1 Athens
[Enter THESEUS, HIPPOLYTA and PHILOSTRATE]
THESEUS: Now, fair Hippolyta, our nuptial hour
  Draws on apace; four happy days bring in
  Another moon: but, O, methinks, how slow
  This old moon wanes!
HIPPOLYTA: Four days will quickly steep themselves in night;
  Four nights will quickly dream away the time;
  And then the moon, like to a silver bow
  New-bent in heaven, shall behold the night
  Of our solemnities.
THESEUS: Go, Philostrate,
  Stir up the Athenian youth to merriments;
  Awake the pert and nimble spirit of mirth.
[Exit PHILOSTRATE]
[Enter EGEUS, HERMIA, LYSANDER and DEMETRIUS]
EGEUS: Full of vexation come I, with complaint
  Against my child, my daughter Hermia.
  Stand forth, Demetrius. My noble lord,
  This man hath my consent to marry her.
  Stand forth, Lysander: and my gracious duke,
  This man hath bewitch'd the bosom of my child.
HERMIA: I would my father look'd but with my eyes.
THESEUS: Rather your eyes must with his judgment look.
DEMETRIUS: Relent, sweet Hermia: and, Lysander, yield
  Thy crazed title to my certain right.
LYSANDER: You have her father's love, Demetrius;
  Let me have Hermia's: do you marry him.
[Exeunt all but LYSANDER and HERMIA]
LYSANDER: Ay me! for aught that I could ever read,
  Could ever hear by tale or history,
  The course of true love never did run smooth.
  Steal forth thy father's house to-morrow night,
  And in the wood, a league without the town,
  There will I stay for thee.
[Enter HELENA]
HERMIA: Take comfort: he no more shall see my face;
  Lysander and myself will fly this place.
[Exeunt HERMIA and LYSANDER]
HELENA: How happy some o'er other some can be!
  Through Athens I am thought as fair as she.
  But what of that? Demetrius thinks not so;
  He will not know what all but he do know.
  Love looks not with the eyes, but with the mind;
  And therefore is wing'd Cupid painted blind.
  I will go tell him of fair Hermia's flight:
  Then to the wood will he to-morrow night.
[Exit]

# 1.2 Quince's house
[Pause 0:20; a workshop is set]
[Enter QUINCE, BOTTOM, FLUTE, SNOUT, SNUG and STARVELING]
QUINCE: Is all our company here? Our play is, The most lamentable
  comedy, and most cruel death of Pyramus and Thisby.
  You, Nick Bottom, are set down for Pyramus.
BOTTOM: That will ask some tears in the true performing of it:
  if I do it, let the audience look to their eyes.
QUINCE: Flute, you must take Thisby on you.
FLUTE: Nay, faith, let me not play a woman; I have a beard coming.
QUINCE: Robin Starveling, the tailor. Tom Snout, the tinker.
STARVELING and SNOUT: Here, Peter Quince.
SNUG: Have you the lion's part written? Pray you, if it be,
  give it me, for I am slow of study.
BOTTOM: Let me play the lion too: I will roar, that I will do
  any man's heart good to hear me.
QUINCE: You can play no part but Pyramus. At the duke's oak we meet.
[Exeunt]

# 2.1 The wood
[Pause 0:20; night falls]
[Enter PUCK and FAIRY]
PUCK: How now, spirit! whither wander you?
FAIRY: Over hill, over dale,
  Thorough bush, thorough brier,
  Over park, over pale,
  Thorough flood, thorough fire,
  I do wander everywhere,
  Swifter than the moon's sphere.
PUCK: The king doth keep his revels here to-night:
  Take heed the queen come not within his sight;
  For Oberon is passing fell and wrath,
  Because that she as her attendant hath
  A lovely boy, stolen from an Indian king.
[Enter OBERON and TITANIA]
OBERON: Ill met by moonlight, proud Titania.
TITANIA: What, jealous Oberon! Fairies, skip hence:
  I have forsworn his bed and company.
OBERON: Give me that boy, and I will go with thee.
TITANIA: Not for thy fairy kingdom. Fairies, away!
[Exeunt TITANIA and FAIRY]
OBERON: Fetch me that flower; the herb I shew'd thee once:
  The juice of it on sleeping eye-lids laid
  Will make or man or woman madly dote
  Upon the next live creature that it sees.
PUCK: I'll put a girdle round about the earth
  In forty minutes.
[Exit]
[Enter DEMETRIUS and HELENA]
DEMETRIUS: I love thee not, therefore pursue me not.
HELENA: I'll follow thee and make a heaven of hell,
  To die upon the hand I love so well.
[Exeunt DEMETRIUS and HELENA]
OBERON: I know a bank where the wild thyme blows,
  Where oxlips and the nodding violet grows:
  There sleeps Titania sometime of the night,
  Lull'd in these flowers with dances and delight;
  And with the juice of this I'll streak her eyes,
  And make her full of hateful fantasies.
[Exit]

# 3.1 The duke's oak
[Enter QUINCE, BOTTOM, FLUTE, SNOUT, SNUG and STARVELING]
BOTTOM: Are we all met?
QUINCE: Pat, pat; and here's a marvellous convenient place for
  our rehearsal. Speak, Pyramus. Thisby, stand forth.
BOTTOM: But hark, a voice! stay thou but here awhile,
  And by and by I will to thee appear.
[Exit]
FLUTE: Most radiant Pyramus, most lily-white of hue,
  Of colour like the red rose on triumphant brier,
  As true as truest horse that yet would never tire,
  I'll meet thee, Pyramus, at Ninny's tomb.
[Enter BOTTOM as ASS]
QUINCE: O monstrous! O strange! we are haunted. Fly, masters!
[Exeunt all but BOTTOM]
BOTTOM: I see their knavery: this is to make an ass of me;
  to fright me, if they could. But I will not stir from this
  place, do what they can: I will walk up and down here, and
  I will sing, that they shall hear I am not afraid.
[Pause 0:30; he sings]
[Enter TITANIA]
TITANIA: What angel wakes me from my flowery bed?
  I pray thee, gentle mortal, sing again.
BOTTOM: Methinks, mistress, you should have little reason for that.
[Enter COBWEB]
COBWEB: Hail, mortal!
TITANIA: Come, wait upon him; lead him to my bower.
[Exeunt]

# 3.2 Another part of the wood
[Enter OBERON and PUCK]
PUCK: My mistress with a monster is in love.
  Helena is here at hand;
  And the youth, mistook by me,
  Pleading for a lover's fee.
  Shall we their fond pageant see?
  Lord, what fools these mortals be!
[Enter LYSANDER, HELENA, DEMETRIUS and HERMIA]
LYSANDER: Why should you think that I should woo in scorn?
DEMETRIUS: O Helena, goddess, nymph, perfect, divine!
HERMIA: O me! you juggler! you canker-blossom!
HELENA: And though she be but little, she is fierce.
[Exeunt all but OBERON and PUCK]
OBERON: When they next wake, all this derision
  Shall seem a dream and fruitless vision.
[Enter TITANIA]
TITANIA: My Oberon! what visions have I seen!
  Methought I was enamour'd of an ass.
[Exeunt]

# 4.1 Dawn
[Pause 0:10; birdsong]
[Enter BOTTOM as BOTTOM]
BOTTOM: When my cue comes, call me, and I will answer.
  I have had a most rare vision. I have had a dream, past the
  wit of man to say what dream it was: man is but an ass, if he
  go about to expound this dream. The eye of man hath not heard,
  the ear of man hath not seen, man's hand is not able to taste,
  his tongue to conceive, nor his heart to report, what my dream
  was. I will get Peter Quince to write a ballad of this dream:
  it shall be called Bottom's Dream, because it hath no bottom;
  and I will sing it in the latter end of a play, before the duke.
[Exit]

# 5.1 Athens
[Enter THESEUS and HIPPOLYTA]
HIPPOLYTA: 'Tis strange, my Theseus, that these lovers speak of.
THESEUS: More strange than true: I never may believe
  These antique fables, nor these fairy toys.
  The lunatic, the lover and the poet
  Are of imagination all compact.
[Enter SNOUT as WALL, BOTTOM as PYRAMUS and FLUTE as THISBE]
SNOUT: In this same interlude it doth befall
  That I, one Snout by name, present a wall.
BOTTOM: O kiss me through the hole of this vile wall!
FLUTE: I kiss the wall's hole, not your lips at all.
[Exit SNOUT]
HIPPOLYTA: This is the silliest stuff that ever I heard.
[Enter SNUG as LION and STARVELING as MOON]
STARVELING: This lanthorn doth the horned moon present.
SNUG: Oh!
BOTTOM: Now die, die, die, die, die.
FLUTE: Thus Thisby ends: adieu, adieu, adieu.
[Exeunt all but THESEUS and HIPPOLYTA]
THESEUS: The iron tongue of midnight hath told twelve:
  Lovers, to bed; 'tis almost fairy time.
  I fear we shall out-sleep the coming morn
  As much as we this night have overwatch'd.
  Sweet friends, to bed.
[Exeunt]
[Enter PUCK]
PUCK: If we shadows have offended,
  Think but this, and all is mended,
  That you have but slumber'd here
  While these visions did appear.
  Give me your hands, if we be friends,
  And Robin shall restore amends.
[Exit]
