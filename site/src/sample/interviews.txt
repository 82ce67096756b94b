# Amara, ward nurse
Interviewer: How did you come to be working nights?
Amara: It was meant to be for six months. Nursery wanted more than I earned, so my husband took the days and I took the nights, and we pass the children over like a baton. Then you see the night rate on your payslip, and you build your whole life on it. That was seven years ago.
Interviewer: What happens when you get home?
Amara: I do the school run in my uniform, and I'm in bed by half past nine. But the world doesn't know you're asleep. It's parcels, it's next door's extension, it's the school ringing about a temperature. I get four hours, in pieces.
Interviewer: That sounds exhausting. Do you ever feel you've caught up?
Amara: Never. It's like an overdraft. On my days off I'm at the table with them, but I'm behind glass. My daughter drew our family, and she drew me lying down.
Interviewer: Is there anything you'd miss?
Amara: Three in the morning. The phones stop, the managers are all in bed, and I can sit with someone who's frightened for as long as it takes. That's the nursing I trained for. And the night girls are my sisters, honestly. We bring one pot and everyone eats.
Interviewer: Would you go back to days?
Amara: I've done the sums on the back of so many envelopes. We'd be four hundred short every month. So it isn't really a question.
---
Nursery wanted … a baton. | Childcare
Then you see … life on it. | Night premium
you build your … years ago. | Feeling trapped | "Six months" became seven years. Dmitri tells it the same way.
But the world … in pieces. | Daytime noise
I get four hours … an overdraft. | Never catching up | "Exhausting" was my word. Hers is "overdraft".
On my days off … lying down. | Missing out, Tiredness
The phones stop … as it takes. | The quiet
the managers … trained for. | No bosses
And the night girls … everyone eats. | Camaraderie
I've done the sums … a question. | Feeling trapped

# Dmitri, warehouse picker
Interviewer: Tell me about your first weeks on nights.
Dmitri: I thought, one winter, pay off the car, finished. It's two pounds more an hour. But the rent went up by almost exactly two pounds an hour, so now I stay awake all night to be where I was before.
Interviewer: How do you sleep?
Dmitri: Foil on the window, earplugs, a fan, the same podcast about Romans. I share with four people, though, and somebody is always making a smoothie. By Thursday I'm reading the same label three times.
Interviewer: And the journey?
Dmitri: That's the bad part. Once I woke up at a green light with a lorry sounding its horn behind me, and I didn't remember the last five miles. Now I drive with the window open, even in January.
Interviewer: Some people say it gets lonely.
Dmitri: My friends asked me to football every Saturday, and every Saturday I slept through it, and after a while they stopped asking. Nobody was angry. So now my friends are whoever is in the canteen at two. We have nothing in common, and I'd do anything for them.
---
It's two pounds more … was before. | Night premium
But the rent … was before. | Feeling trapped
Foil on … Romans. | Rituals
I share with … smoothie. | Daytime noise
By Thursday … three times. | Never catching up
Once I woke … in January. | Getting home
Once I woke … five miles. | Tiredness
My friends asked … through it | Missing out
every Saturday I slept … stopped asking. | Never catching up
after a while … canteen at two. | Drifting apart
So now my friends … for them. | Camaraderie

# Bernadette, baker
Interviewer: You've done this for a long time.
Bernadette: Thirty-one years, and I chose it, I'd like that written down. I unlock at one, the street's empty, the ovens tick as they warm up, and there's no one to tell me a thing. I've never felt so much like myself in daylight.
Interviewer: Has it cost you anything?
Bernadette: I've made the cake for every wedding in this family and left each one before the dancing. You stop being asked to things. It's kindly meant. They say, oh, Bernie will be in bed.
Interviewer: And will you be?
Bernadette: I will! Two sleeps, like a medieval peasant. Ten until two, and a nap after tea, with the doorbell disconnected because of the delivery vans. The young ones try to live in both worlds, and it flattens them.
Interviewer: How did it work when your son was small?
Bernadette: Better than you'd think. I was at the gate every single afternoon, and I never paid a minder. But I never once did bedtime. He told me that at his own son's christening, not crossly. He'd just noticed.
---
I unlock at one … in daylight. | The quiet | The clearest case against "nights are only endured".
there's no one … a thing. | No bosses
I've made the cake … the dancing. | Missing out
You stop being … be in bed. | Drifting apart
Two sleeps … delivery vans. | Rituals
with the doorbell … delivery vans. | Daytime noise
I was at the gate … did bedtime. | Childcare
But I never once … just noticed. | Missing out

# Kwame, security guard
Interviewer: What's a usual night like?
Kwame: Twelve hours, nine floors, and me. After the cleaners go, it's so still that I can hear the lifts settle. I've done two thirds of an accountancy qualification at that desk, and nobody looks over my shoulder.
Interviewer: So it's the extra pay that keeps you there?
Kwame: There's no extra pay. People always assume that.
Interviewer: How do you get back in the morning?
Kwame: I finish at five and the first bus is at ten past six. So I sit in the shelter for an hour, unpaid, and by the time I'm home the sun's up and my body thinks it's missed its chance. I lie there until the bin lorry comes.
Interviewer: Who do you see during the week?
Kwame: My wife leaves me notes on the fridge, and I answer them. We're very good on paper. But last month we had a whole Sunday together and we were shy, like people at a conference.
---
After the cleaners … that desk | The quiet
I've done two … my shoulder. | No bosses
There's no extra … assume that. |  | A negative case, and a leading question from me. Not coded as Money.
I finish at five … its chance. | Getting home
by the time … lorry comes. | Never catching up
My wife leaves … a conference. | Drifting apart

# Lucía, office cleaner
Interviewer: Why nights, for you?
Lucía: Because my mother can sleep at my flat, but she can't run after a three-year-old. If he's asleep, it's free. If I work days, I pay someone nearly all that I make. So I can't change until he starts school, even if I want to.
Interviewer: When do you sleep?
Lucía: When he watches cartoons. I lie across the door so I'll feel it if he goes out. I don't think I have slept six hours together since he was born. At his birthday I fell asleep before the candles, and they did it without me, to be kind.
Interviewer: How do you travel?
Lucía: Two night buses, and then a walk by the canal with my keys in my hand. The other women and I have a group, and nobody goes to bed until everyone has sent a little house. If one doesn't send it, we all ring her.
Interviewer: What would you change first?
Lucía: A van to take us home. They give us eighty pence more for nights, and I'd give it back for the van.
---
Because my mother … I want to. | Childcare
If I work days … I want to. | Feeling trapped
When he watches … was born. | Childcare
I don't think … the candles | Never catching up
At his birthday … be kind. | Missing out
Two night buses … little house. | Getting home
The other women … ring her. | Camaraderie | The "little house" is the 🏠 emoji.
A van to … for the van. | Getting home
They give us … for the van. | Night premium

# Theo, ambulance dispatcher
Interviewer: You asked to move to nights. Why?
Theo: We're saving for a deposit, and it's a third more. I said I'd stop at twenty thousand. We got there in the spring, and prices had moved, so.
Interviewer: How is the room different at night?
Theo: No one from upstairs walks through with visitors, so we run it ourselves. If you've had a bad call, someone puts a tea by your hand and takes your next one, and nothing's said. I can't explain that to my old mates, so I've more or less stopped trying.
Interviewer: How do you wind down?
Theo: Sunglasses on before I leave the building, toast, no phone. It works until the school over the road has its break. And I cycle now, because I was so tired once that I drove to a flat we'd moved out of. I send ambulances to people like me.
---
We're saving … twenty thousand. | Night premium
I said I'd stop … moved, so. | Feeling trapped
No one from … it ourselves. | No bosses
so we run it … nothing's said. | Camaraderie
I can't explain … stopped trying. | Drifting apart
Sunglasses … its break. | Rituals
It works until … its break. | Daytime noise
And I cycle … like me. | Getting home
I was so tired … out of. | Tiredness
