[heading]
I. Low Water
II. The Second Ledger
III. A Letter by the Packet
IV. Mrs. Averill Calls
V. The Dutch Barometer
VI. Neaps
VII. An Inquiry Is Proposed
VIII. The Salt House
IX. Fog Signals
X. The Inspector Dines
XI. Slack Water
XII. What the Pilot Knew
XIII. An Error of Eleven Minutes
XIV. The Equinox
XV. The Causeway
XVI. Flotsam
XVII. A Fair Copy
XVIII. High Water

[opening]
It was <time> that <person> first <noticed> <thing>. <sentence> <sentence> <sentence> <sentence>
Nobody in Saltmarsh could afterwards agree upon the day when <event>. <sentence> <sentence> <sentence>
The reader will remember that <event>, and that <event>. <sentence> <sentence> <sentence> <sentence>

[paragraph]
<sentence> <sentence>
<sentence> <sentence> <sentence>
<sentence> <sentence> <sentence>
<sentence> <sentence> <sentence> <sentence>
<sentence> <sentence> <sentence> <sentence> <sentence>
<sentence> <sentence> <sentence> <sentence> <sentence> <sentence> <sentence>
<speech>
<speech>
<speech> <sentence>

[sentence]
<When>, <event>.
<When>, <person> <acted>, and <reacted>.
<Person> <acted>, <manner>, and <reacted>.
<Person> had <done>, though <doubt>.
<Person> <noticed> <thing> <where>, and <reacted>.
<Weather>, and <event>.
<Weather>.
It was <judgment> that <event>; but <doubt>.
It is <judgment> that <maxim>, and <person> was no exception.
There was <thing> <where>, which <person> regarded with <feeling>.
<Person>, who had <done>, now <acted> with <feeling>.
If <person> felt <feeling>, it was only because <event>.
Not until <event> did it occur to <person> that <maxim>.
<Person> <reacted>.

[speech]
“<Remark>,” said <person>, <manner>.
“<Remark>,” said <person>. “<Question>?”
“<Question>?” asked <person>, with <feeling>.
“<Remark>,” replied <person>, “and you know as well as I do that <maxim>.”
“<Question>? <Remark>.”

[name]
Miss Thorne
Mr. Quill
Mrs. Averill
Captain Orde
Dr. Lumley
Edmund
Harriet
Mr. Pellew

[person]
<name>
<name>
<name>
the <trade>
the <character> <trade>

[Person]
<name>
<name>
The <trade>
The <character> <trade>

[trade]
harbourmaster
inspector
pilot
curate
housekeeper
tide clerk
apprentice
chandler
postmistress
magistrate
ferryman

[character]
old
unfortunate
conscientious
melancholy
excellent
short-sighted
indignant
imperturbable

[thing]
a bundle of <quality> letters
a small and <quality> lantern
an account of the spring tides
a chart of the northern channel
the <quality> barometer
a column of <quality> figures
a parcel done up in sailcloth
the second ledger
a pair of wet boots
the <quality> instrument
a half-finished memorandum
the key of the salt house

[quality]
water-stained
forgotten
remarkable
disreputable
handsome
borrowed
unaccountable
troublesome

[place]
the customs house
the sea wall
the counting room
the causeway
the lighthouse stairs
the chapel
the ropewalk
the lower harbour
the coastguard station
the back parlour

[where]
at the door of <place>
not far from <place>
under the window
behind the clock
among the papers on the table
halfway to <place>
where none had been the night before

[time]
on a wet Tuesday in November
a little before the turn of the tide
in the third week of the herring
shortly after the lamps were lit
on the morning of the quarter sessions

[When]
Towards evening
On the following morning
Some time after midnight
By the time the packet was sighted
When the water had gone down
For the better part of a fortnight afterwards, as often as the bell rang
In the meantime
Notwithstanding the lateness of the hour
As soon as breakfast was over
At last

[Weather]
The wind had gone round to the north-east
A thin rain was blowing in across the flats
The fog lay so thick upon <place> that the gulls were walking
It was one of those still, bright mornings on which the sea appears to have been ironed
The tide was making fast
Somewhere beyond the bar a bell was ringing
The light was failing over the marshes

[event]
<person> <acted>
<person> <acted>
<person> had <done>
the sea came in eleven minutes before it was due
the whole town turned out upon the quay
a boat was found drifting off <place>
the tables for the coming year were discovered to be wrong
a stranger had been asking for <person>
the conversation turned upon <thing>

[acted]
walked down to <place>
set out for <place> without an umbrella
took up <thing>
sent round for <thing>
went through the calculation a second time
stood for some minutes at the window
wrote a long letter to the Commissioners
put on a greatcoat
made a thorough examination of <thing>
measured the distance to <place>

[done]
been born within sight of <place>
never in thirty years been late for a tide
promised to say nothing about <thing>
spent the afternoon at <place>
long suspected something of the kind
already written twice to the Admiralty
slept very badly
formed a low opinion of <name>

[noticed]
noticed
came upon
remembered
thought of
discovered

[reacted]
said nothing
resolved to mention it to <name>
was immediately sorry
thought it best to go home
began to understand how matters stood
made a note of the time
laughed for the first time that winter
waited for somebody to contradict it

[manner]
looking anywhere but at <name>
with great deliberation
as though the matter were of no importance
somewhat out of breath
in the manner of one who has rehearsed it
not altogether steadily

[feeling]
considerable satisfaction
a certain uneasiness
something very like gratitude
undisguised astonishment
the deepest suspicion
more curiosity than was strictly professional

[judgment]
generally admitted
a circumstance much remarked upon
perhaps unfortunate
well known along that coast
commonly supposed

[doubt]
nobody could have said why
the evidence was of the slightest
<name> would never acknowledge it
it made no difference to the sea
the particulars have not come down to us
there were those who remembered it differently

[maxim]
the sea keeps its own accounts
a small error, faithfully copied, will outlive its author
people who live by the water are slow to be surprised
nothing is so hard to correct as a printed table
a secret travels fastest in a fog
the most punctual persons have the least to do

[Remark]
I have been over the figures three times
It will be high water at ten past four
You had better come in and get dry
The moon is not in the habit of making mistakes
I never touched <thing>
Somebody has been at <place>
That is precisely what <name> told me
We shall have the Commissioners down upon us
I should not cross tonight

[Question]
And what does <name> say to that
Have you seen <thing>
How long have you known
Is there no other way to <place>
Who else has a key
Do you mean to tell me that the sea is early
