# Run marketplace.txt first. Each session retires one of aurora's two releases.
ann: begin;
bob: begin;
ann: delete releases where id = 1;
bob: update releases set supported = false where id = 2;
ann: commit;

# In bob's snapshot, hide_theme still sees release 1. So a plain commit would be discarded.
bob: commit or retry;
