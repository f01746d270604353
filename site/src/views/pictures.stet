// The icons that stand for celebrations and jobs.
import icons { Icon }
import ../rules/party { Job, Picture }

pub view PictureIcon(picture: Picture) {
  match picture {
    :cake => <Icon name={icons.cake}/>
    :picnic => <Icon name={icons.trees}/>
    :garden => <Icon name={icons.flower_2}/>
    :dinner => <Icon name={icons.utensils}/>
    :dance => <Icon name={icons.music}/>
    :cabin => <Icon name={icons.house}/>
    :boat => <Icon name={icons.sailboat}/>
    :travel => <Icon name={icons.plane}/>
  }
}

pub view JobIcon(job: Job) {
  match job {
    :bookings => <Icon name={icons.phone}/>
    :invitations => <Icon name={icons.mail}/>
    :cooking => <Icon name={icons.cooking_pot}/>
    :cake => <Icon name={icons.cake_slice}/>
    :decorating => <Icon name={icons.sparkles}/>
    :slideshow => <Icon name={icons.images}/>
    :toast => <Icon name={icons.wine}/>
    :cleanup => <Icon name={icons.brush_cleaning}/>
  }
}
