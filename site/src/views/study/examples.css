.source { display: inline-block; max-width: min(11rem, 28vw); vertical-align: bottom; overflow: hidden; text-overflow: ellipsis; white-space: nowrap }
