((An invented conversation. Edit it, and the transcript follows.))
Dee: so I'm walkin'{ING=in} down by the harbor{R=ah} and it starts [pourin'{ING=in}, I mean really comin'{ING=in} down]
Marco: [oh no, was this Tuesday morning{ING=ing}?]
Dee: Tuesday (0.6) no coat, no hat, [#1 nothin'{ING=in} at all]
Marco: [#1 nothing{ING=ing}, of course]
June: [#1 ((laughs))] you never{R=r} check the [weather{R=r}]
Dee: [why would] I
(1.2)
June: so where's the car{R=r} (.) wasn't your brother{R=ah?} fixing{ING=ing} it
Dee: he's been fixin'{ING=in} it since [March{R=ah}] and it's still sittin'{ING=in} in [the{DH=d} yard{R=ah}]
Marco: [since March{R=r}]
June: [up on those{DH=th} bricks]
Marco: he told me he was waitin'{ING=in} on a part{R=ah}
Dee: that's{DH=d} what he tells every[body, he told my mother{R=ah} the same thing at Easter{R=ah} and she's still waiting{ING=ing}]
June: [he's been telling{ING=ing} the whole street that{DH=th} since the day he bought it]
(0.8)
Marco: they're{DH=th} talking{ING=ing?} about cutting{ING=ing} this{DH=th} route, you know
Dee: [#1 they're{DH=d} what]
June: [#1 no::] who's sayin'{ING=in} that{DH=th}
Marco: the driver{R=r} (0.4) the tall one with [the beard{R=r}]
Dee: [oh, him] he's always sayin'{ING=in} somethin'{ING=in?}
((a bus pulls in))
June: is that [#1 ours{R=r}]
Marco: [#1 forty{R=r}-two] no, it's going{ING=ing} [#2 uptown]
Dee: [#2 figures{R=ah}] (1.5) well, I'm walkin'{ING=in}
