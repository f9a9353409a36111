Good morning everyone, and hello to the new people who joined the team this week. Thanks for all your help with the release yesterday. I know that it was a long day, but we got there in the end, and the customers seem very happy with it.
Can you please send me the report before the meeting? I would like to read it on the train. If you don't have time today, just let me know and we will talk about it tomorrow afternoon. Sorry for the late reply, I was away from my desk.
The server went down again last night at about eleven. We think that the problem is in the database, because every query became slow right after the backup started. David is looking through the logs now. He says it should be fixed within an hour or two.
Who wants to go out for lunch? There is a great little place around the corner which makes fresh bread, soup and pizza. They also have coffee, juice and cake. It's usually quiet until half past twelve, so maybe we ought to leave early.
I have pushed a small change to the main branch. Could somebody review my code when they get a minute? Most of the tests pass, although one still fails on Windows and I can't work out why. Feel free to add comments or ask questions.
What do you think of the new design? Personally I prefer the blue version, since the text is much easier to see on a phone. The buttons need more space between them, and the search box might look better at the top of the page.
Please remember to update your password by Friday. You will find a link in the email from support. Never share it with anyone, even if they say that they work here. Check the address carefully, and open only the files you were expecting.
Our next project begins in January. First we must agree on a budget, then write a short plan and show it to the manager. She asked for three options, each with a price, a schedule and a list of risks. How many developers are available?
I'm working from home on Monday and Thursday because my daughter is sick. Call me if anything urgent comes up. On Sunday, Tuesday and Wednesday I'll be in the office as usual. Hope you all enjoy the weekend with your family and friends!
Yes, that sounds fine to me. No, not yet, we are still waiting for their answer. Okay, sure, no problem. Where did you put the keys? Which room are we in? Thank you very much, that was exactly what I needed. See you later, bye.
The user clicks on the menu, chooses a language and types a message. Nothing happens for several seconds, and then an error appears on the screen. This bug was reported four times during the past month, so we should give it high priority.
When I was young we lived in a small house near the river. Every summer my brother and I would walk through the fields, climb trees and swim until it grew dark. Our mother always knew just where to find us, and she never seemed to worry.
It has been raining since five o'clock, and the roads are already blocked. Take the bus if you can, or wait until the traffic clears. The weather is supposed to improve by the evening, but bring a warm jacket anyway.
Before you deploy, build the package, run the scripts and make sure that the configuration is correct. Keep a copy of the previous version in case something goes wrong. Once the service is running, watch the memory and network graphs for a while.
They offered him the job, and he will probably start next month. His experience with security and mobile products is really impressive. We also interviewed two other candidates, both of whom were strong, which made the decision quite difficult.
Here is a quick summary of our discussion. Sales grew by eight percent this quarter, while costs stayed about the same. However, large companies keep asking for features that we haven't built, such as automatic export and single sign on.
Does anybody know how to connect this laptop to the printer? I tried turning it off and on again, without any luck. Perhaps the cable is broken. Never mind, I found the instructions in the kitchen, under a box of old books.
Congratulations on the baby, what wonderful news! Take as long as you need, and don't think about work at all. We are collecting money for a gift, so come over to my table if you'd like to join us and sign the card.
