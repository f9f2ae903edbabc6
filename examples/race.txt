# Run marketplace.txt first. Each session retires one of aurora's two releases.
ann: begin;
bob: begin;
ann: delete releases where id = 1;
bob: update releases set supported = false where id = 2;
ann: commit;
bob: commit;

# In bob's snapshot, hide_theme still saw release 1. So he has to try again.
bob: update releases set supported = false where id = 2;
